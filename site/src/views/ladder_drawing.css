.ladder {
  --interval-width: 7rem;
  --name-width: 9rem;
  font-size: 0.85rem;
  print-color-adjust: exact;
}

.rung {
  display: grid;
  grid-template-columns: var(--interval-width) minmax(0, 1fr);
  align-items: center;
  margin-bottom: 3px;
  padding: 0.25rem 0.5rem;
  border-radius: 0.5rem;
  background: color-mix(in oklab, var(--rung) 13%, transparent);
}

.interval { display: flex; align-items: center; gap: 0.5rem; }
.interval span { display: grid; line-height: 1.2; white-space: nowrap; }
.interval small { color: var(--muted-foreground); }

.rows { display: grid; gap: 2px; }
.job-row { display: grid; grid-template-columns: var(--name-width) minmax(0, 1fr); align-items: center; }
.job-name { overflow: hidden; padding-inline-end: 0.5rem; text-overflow: ellipsis; white-space: nowrap; }

.track { display: grid; grid-auto-columns: minmax(0, 1fr); grid-auto-flow: column; }
.track > span { display: flex; justify-content: center; }
.job-row .track { align-self: stretch; align-items: center; background: linear-gradient(var(--rung) 0 0) center / 100% 1px no-repeat; }

.block { display: block; width: min(72%, 3rem); height: 1.35rem; border-radius: 3px; background: var(--rung); }
.included { background: var(--card); box-shadow: inset 0 0 0 1.5px var(--rung); }

.axis {
  display: grid;
  grid-template-columns: calc(var(--interval-width) + var(--name-width)) minmax(0, 1fr);
  padding: 0.3rem 0.5rem 0;
  font-size: 0.75rem;
}

.axis-names, .visit { display: grid; grid-template-rows: 1.7rem; align-items: center; white-space: nowrap; }
.axis-names { justify-items: end; padding-inline-end: 0.75rem; color: var(--muted-foreground); }
.visit { justify-items: center; }
.visit .visit-bill { font-weight: 600; }

.legend .block { --rung: var(--off-road); width: 0.9rem; height: 0.9rem; }

@media (width < 78rem) {
  .visit-bill { display: none; }
}

@media (width < 44rem) {
  .ladder { --interval-width: 0rem; --name-width: 6.8rem; font-size: 0.78rem; }
  .rung { grid-template-columns: minmax(0, 1fr); gap: 0.2rem; }
  .interval span { display: flex; align-items: baseline; gap: 0.5rem; }
  .block { height: 1.1rem; }
  .minor { display: none; }
}
