.step {
  display: grid;
  grid-template-columns: minmax(0, 1fr);
  gap: 0.6rem;
  padding: 1rem 1.25rem;
  border-bottom: 1px solid var(--border);
}

.step :global(p) { margin: 0; font-size: 0.8rem }

h2 { display: flex; align-items: center; gap: 0.55rem; font-size: 0.95rem }

.step-number {
  display: grid;
  place-items: center;
  width: 1.3rem;
  height: 1.3rem;
  border-radius: 50%;
  background: var(--foreground);
  color: var(--background);
  font-size: 0.72rem;
}

/* A label that's on one line with its field. */
.step :global(.setting) {
  display: flex;
  flex-flow: row nowrap;
  align-items: center;
  justify-content: space-between;
  gap: 0.5rem;
}

.step :global(label), .step :global(.setting) { font-size: 0.85rem; font-weight: 400 }
.step :global(.setting :is(select, input)) { flex: none; width: min(13.5rem, 62%); margin: 0 }

@media not (pointer: coarse) {
  .step :global(.setting :is(select, input)) {
    height: 1.9rem;
    min-height: 0;
    padding-block: 0;
    font-size: 0.85rem;
  }
}
