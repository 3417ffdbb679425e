.task-name::before {
  content: "";
  display: inline-block;
  width: 0.6rem;
  height: 0.6rem;
  margin-inline-end: 0.45rem;
  border-radius: 0.15rem;
  background: var(--task);
}
