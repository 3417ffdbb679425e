.timeline {
  container-type: inline-size;
  border: 1px solid var(--border);
  border-radius: 0.6rem;
  background: var(--card);
}

header {
  display: flex;
  flex-wrap: wrap;
  align-items: center;
  gap: 0.25rem 1.1rem;
  padding: 0.5rem 0.5rem 0.25rem 0.85rem;
}

.zoom { display: flex; margin-inline-start: auto }

.legend {
  display: flex;
  flex-wrap: wrap;
  gap: 0 0.8rem;
  margin: 0;
  padding: 0;
  list-style: none;
  font-size: 0.75rem;
  color: var(--muted-foreground);
}

.legend li { display: flex; align-items: center; gap: 0.3rem; margin: 0 }
.legend svg { width: 14px; height: 28px }
.legend .hatched { width: 14px; height: 18px }
.legend .dashed { height: 18px }
.legend .look-delayed { translate: 0 -4px }

.chart {
  display: grid;
  grid-template-columns: min(9rem, 28%) minmax(0, 1fr);
  max-height: 24rem;
  overflow: hidden auto;
  padding-inline-end: 0.85rem;
}

.axis {
  position: sticky;
  top: 0;
  z-index: 1;
  height: 1.4rem;
  overflow: hidden;
  background: var(--card);
  font-size: 0.7rem;
  color: var(--muted-foreground);
  font-variant-numeric: tabular-nums;
}

.axis span { position: absolute; bottom: 3px; white-space: nowrap }

.axis i {
  position: absolute;
  bottom: 0;
  width: 1px;
  height: 4px;
  translate: -50%;
  background: var(--muted-foreground);
}

.corner { display: flex; align-items: end; padding-inline-start: 0.85rem }

.lane {
  display: block;
  box-sizing: border-box;
  width: 100%;
  max-width: none;
  box-shadow: inset 0 1px var(--border);
}

.lane.processor { background: var(--secondary); font-weight: 600 }

.label {
  align-content: center;
  padding-inline: 0.85rem 0.4rem;
  overflow: hidden;
  text-overflow: ellipsis;
  white-space: nowrap;
  font-size: 0.8rem;
}

/* A finger that moves up or down still scrolls the page. */
.plot { position: relative; cursor: pointer; touch-action: pan-y; user-select: none }

rect { fill: var(--task) }
.look-interrupted, .look-unknown { fill-opacity: 0.35 }
.look-delayed { fill-opacity: 0.6 }
.look-missed, .miss-mark { fill: var(--destructive) }
.miss-mark { stroke: var(--card); stroke-width: 2px; paint-order: stroke }
.miss-mark, svg.lane { overflow: visible }
.dimmed { opacity: 0.3 }
rect.incomplete { fill: light-dark(#a3aab5, #646b76) }

.across { position: absolute; inset-block: 0; pointer-events: none }
.dashed { border-inline-start: 1px dashed var(--muted-foreground) }
.notch { height: 4px; border-inline-start-style: solid }

.hatched {
  --stripe: color-mix(in srgb, var(--destructive) 35%, transparent);
  box-sizing: border-box;
  min-width: 3px;
  border-inline: 1px solid var(--destructive);
  background: repeating-linear-gradient(135deg, var(--stripe) 0 1.5px, transparent 1.5px 6px);
}

.readout {
  margin: 0;
  padding: 0.4rem 0.85rem;
  border-top: 1px solid var(--border);
  font-size: 0.75rem;
}

@container (width < 44rem) {
  .legend { order: 1; width: 100% }
}
