header {
  display: flex;
  flex-wrap: wrap;
  align-items: center;
  gap: 0.4rem 0.75rem;
  padding: 0.6rem 1.25rem;
  border-bottom: 1px solid var(--border);
}

h1 { display: flex; align-items: center; gap: 0.6rem; margin: 0 0.5rem 0 0; font-size: 1.05rem }

h1 :global(svg) {
  box-sizing: content-box;
  padding: 0.3rem;
  border-radius: 0.4rem;
  background: var(--primary);
  color: var(--primary-foreground);
}

.row { --gap: 0.35rem }

.log-title {
  margin: 0;
  max-width: 16rem;
  overflow: hidden;
  text-overflow: ellipsis;
  white-space: nowrap;
  color: var(--muted-foreground);
}

.alert { margin: 0; padding-inline: 1.25rem; border-radius: 0 }

.sample { display: grid; padding-block: 0.25rem; text-align: start }

.log-dialog {
  width: min(52rem, 100vw - 2rem);
  max-width: none;
  --code-min-height: 40vh;
  --code-max-height: 55vh;
}

.log-dialog form { grid-template-columns: minmax(0, 1fr); max-width: none }

/* Without their icons, the four buttons fit on one line. */
@media (width < 32rem) {
  .row { --gap: 0; width: 100%; justify-content: space-between }
  .row > :global(button) > :global(svg) { display: none }
}
