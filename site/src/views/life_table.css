.name { font-weight: 600; overflow-wrap: anywhere; }
.limit small { color: var(--muted-foreground); }
.done, .life-used { display: inline-flex; align-items: center; gap: 0.5rem; vertical-align: middle; }
.percent { min-width: 2.4rem; }

.gauge {
  width: clamp(4rem, 10vw, 9rem);
  height: 0.7rem;
  overflow: hidden;
  border-radius: 3px;
  background: var(--wasted);
  print-color-adjust: exact;
}

.gauge i { display: block; height: 100%; background: color-mix(in oklab, var(--off-road) 30%, var(--card)); }
