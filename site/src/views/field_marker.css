.excerpt { border: 1px solid var(--border); border-radius: 0.5rem; background: var(--card) }

header {
  display: flex;
  align-items: center;
  padding-inline: 0.7rem 0.2rem;
  border-bottom: 1px solid var(--border);
}

header p { flex: 1 }

.lines { padding: 0.35rem 0.5rem; overflow-x: auto; font-size: 0.76rem }

.line {
  display: flex;
  flex-wrap: wrap;
  align-items: center;
  row-gap: 0.1rem;
  padding: 0.17rem 0 0.17rem 1.8rem;
  white-space: pre;
  color: var(--muted-foreground);
}

.line-number { min-width: 1.2rem; margin-inline: -1.8rem 0.6rem; text-align: end }
.line :global(.floating-panel) { font: 0.875rem var(--font-sans) }

.segment { display: flex; align-items: center }

.field {
  min-width: 0.8rem;
  min-height: 1.2rem;
  padding: 0.05rem 0.15rem;
  border-radius: 0.25rem;
  color: var(--foreground);
  font: inherit;
}

.field:hover { outline: 1.5px solid currentcolor }

.marks {
  display: flex;
  flex-wrap: wrap;
  gap: 0.3rem 0.8rem;
  margin: 0;
  padding: 0;
  list-style: none;
  font-size: 0.78rem;
}

.marks li { margin: 0 }
.marks b { padding: 0.1rem 0.35rem; border-radius: 0.25rem; font-weight: 600 }

[data-role="time"] { background: var(--tint-1); color: var(--ink-1) }
[data-role="task"] { background: var(--tint-2); color: var(--ink-2) }
[data-role="event"] { background: var(--tint-3); color: var(--ink-3) }
[data-role="processor"] { background: var(--tint-4); color: var(--ink-4) }
[data-role="sequence"] { background: var(--tint-5); color: var(--ink-5) }
