/* The dot is drawn in the name's padding, so a line can't break between them. */
.task-name { position: relative; padding-inline-start: 1.05rem }

.task-name::before {
  content: "";
  position: absolute;
  inset-inline-start: 0;
  top: calc(0.6em - 0.3rem);
  width: 0.6rem;
  height: 0.6rem;
  border-radius: 0.15rem;
  background: var(--task);
}
