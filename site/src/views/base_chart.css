.chart {
  --height: 11rem;
  display: grid;
  grid-template-columns: auto minmax(0, 1fr);
  gap: 0.5rem;
  margin-top: 1rem;
  color: var(--muted-foreground);
  font-size: 0.72rem;
  print-color-adjust: exact;
}

.scale { display: flex; flex-direction: column; align-items: end; justify-content: space-between; height: var(--height); line-height: 0; }

.bars {
  display: flex;
  justify-content: center;
  background: linear-gradient(var(--border) 1px, transparent 0) 0 0 / 100% calc(var(--height) / 4);
}

.bar {
  position: relative;
  display: flex;
  flex: 1;
  flex-direction: column;
  align-items: center;
  gap: 0.2rem;
  min-width: 0;
  max-width: 5rem;
  border-radius: 0.3rem;
  color: inherit;
  font-size: inherit;
  cursor: pointer;
}

/* The radio button is unseen, and covers its whole bar. */
.bar input { position: absolute; z-index: 1; inset: 0; width: 100%; height: 100%; margin: 0; opacity: 0; cursor: pointer; }
.bar:has(:focus-visible) { outline: 2px solid var(--ring); }

.pile { display: flex; flex-direction: column; align-items: center; justify-content: end; width: 76%; height: var(--height); }
.pile i { flex: none; width: 100%; opacity: 0.5; transition: height 0.2s, opacity 0.2s; }
.pile .wasted { border-radius: 3px 3px 0 0; }
.bar:hover i, .chosen .pile i { opacity: 1; }

.wasted { background: var(--wasted); }
.off-road { background: var(--off-road); }
.used { background: var(--input); }

.cheapest { background: color-mix(in oklab, var(--bus-yellow) 22%, transparent); }
.flag { position: absolute; top: -1.1rem; padding: 0 0.4rem; border-radius: 1rem; background: var(--bus-yellow); color: #16181c; font-weight: 700; pointer-events: none; }

.base { padding-inline: 0.25rem; border-radius: 0.3rem; }
.chosen .base { z-index: 1; background: var(--foreground); color: var(--card); font-weight: 700; pointer-events: none; }
.packed :is(.bar:nth-child(even):not(.chosen), .chosen + .bar, .bar:has(+ .chosen)) .base { visibility: hidden; }

.swatch { width: 0.9rem; height: 0.9rem; border-radius: 3px; print-color-adjust: exact; }

@media (width < 44rem) {
  .crowded .bar:not(:nth-child(5n + 1), .chosen) .base { visibility: hidden; }
  .crowded :is(.chosen + .bar, .bar:has(+ .chosen)) .base { visibility: hidden; }
}

@media (prefers-reduced-motion) {
  .pile i { transition: none; }
}
