.segmented { justify-self: end }

figure {
  margin: 0;
  padding: 0.5rem;
  border: 1px solid var(--border);
  border-radius: 0.5rem;
  background: var(--card);
}

figcaption {
  display: flex;
  gap: 0.75rem;
  margin: 0.3rem 0 -0.2rem;
  font-size: 0.72rem;
  font-weight: 600;
}

svg { display: block; width: 100%; height: 3.25rem; overflow: visible }

polyline {
  fill: none;
  stroke: currentcolor;
  stroke-width: 1.5px;
  stroke-linejoin: round;
  vector-effect: non-scaling-stroke;
}

.logged { color: var(--muted-foreground) }
.unwrapped { color: var(--primary-text) }
