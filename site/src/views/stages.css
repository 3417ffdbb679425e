.stages { display: flex; flex-wrap: wrap; gap: 0.3rem 0; margin: 0 }

/* Each stage is an arrow that points into the next. */
.stages > div {
  flex: 1 1 7rem;
  padding: 0.5rem 0.5rem 0.5rem 1.5rem;
  margin-inline-end: -0.4rem;
  background: var(--secondary);
  clip-path: polygon(0 0, calc(100% - 0.7rem) 0, 100% 50%, calc(100% - 0.7rem) 100%, 0 100%, 0.7rem 50%);
}

.stages > div:last-child { margin-inline-end: 0 }

dt {
  font-size: 0.7rem;
  font-weight: 600;
  letter-spacing: 0.06em;
  text-transform: uppercase;
  color: var(--muted-foreground);
}

dd { margin: 0; white-space: nowrap; font-size: 0.78rem }
.figure { font-size: 1.15rem; font-weight: 650; line-height: 1.3 }

.stages > .has-loss { background: var(--destructive-soft) }
.has-loss .figure { color: var(--destructive) }
