.still-ready {
  max-height: 8rem;
  margin: 0 0 0.6rem;
  padding: 0;
  overflow-y: auto;
  overflow-wrap: anywhere;
  list-style: none;
}
