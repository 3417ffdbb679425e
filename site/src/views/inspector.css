.inspector {
  position: relative;
  display: flex;
  flex-wrap: wrap;
  gap: 0.75rem 1.5rem;
  padding: 0.85rem 2.6rem 0.85rem 0.85rem;
  border: 1px solid var(--border);
  border-radius: 0.6rem;
  background: var(--card);
}

.inspector > button { position: absolute; top: 0.4rem; inset-inline-end: 0.4rem }

.facts {
  flex: 1 1 17rem;
  display: grid;
  align-content: start;
  gap: 0.35rem;
  overflow-wrap: anywhere;
}

.facts p { margin: 0; font-size: 0.85rem }
.source { flex: 1 1 17rem; min-width: 0; --code-max-height: 6.5rem }

.breakdown { display: flex; align-items: center; height: 1.1rem; margin-top: 0.4rem }
.breakdown span { background: var(--task) }
.running { height: 100% }
.interrupted { height: 55%; opacity: 0.35 }
.paused { height: 2px }

.sum {
  display: flex;
  flex-wrap: wrap;
  align-items: baseline;
  justify-content: space-between;
  gap: 0.4rem;
}

.term { display: grid }
.term b { font-size: 1.05rem; font-weight: 650 }

.microseconds {
  display: flex;
  flex-wrap: wrap;
  gap: 0.35rem 1.25rem;
  margin-top: 0.25rem;
  padding-top: 0.5rem;
  border-top: 1px solid var(--border);
}

.microseconds p { flex-basis: 100% }
