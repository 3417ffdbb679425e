.page { display: flex; flex-direction: column; min-height: 100dvh; padding: 0; border: 0; gap: 0 }
.page.dropping { outline: 3px dashed var(--ring); outline-offset: -6px }

.results { display: grid; grid-template-columns: minmax(0, 1fr); gap: 1.1rem; padding: 1rem 1.25rem 3rem }
