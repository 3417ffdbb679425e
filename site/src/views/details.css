header { position: relative }
.export { position: absolute; inset-inline-end: 0; top: 0 }
.panel { padding-top: 0.6rem; font-size: 0.85rem }
.panel :global(.footnote) { margin: 0.6rem 0 0; font-size: 0.78rem; color: var(--muted-foreground) }
