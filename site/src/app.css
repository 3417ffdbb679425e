.page { display: flex; flex-direction: column; gap: 0; padding: 0; border: 0 }
.page.dropping { outline: 3px dashed var(--ring); outline-offset: -6px }

@media screen {
  .fills-window { height: 100dvh }
  .fills-window main { flex: 1; min-height: 0 }
}

.setup { background: var(--sidebar) }
.fills-window .setup { min-height: 100% }

.results {
  display: grid;
  grid-template-columns: minmax(0, 1fr);
  gap: 1rem;
  padding: 1rem 1.25rem 3rem;
}
