ul { margin: -0.4rem -0.5rem -0.5rem; padding: 0; list-style: none; }
li { margin: 0; }
li + li { border-top: 1px solid var(--border); }

.job {
  display: grid;
  grid-template-columns: minmax(0, 1fr) auto auto;
  align-items: center;
  gap: 0 0.6rem;
  width: 100%;
  padding: 0.4rem 0.5rem;
  text-align: start;
  line-height: 1.35;
  overflow-wrap: anywhere;
}

.job:hover { background: var(--secondary); }
.name { font-weight: 600; }
.price { font-variant-numeric: tabular-nums; }
small { grid-area: 2 / 1 / 3 / 3; color: var(--muted-foreground); font-size: 0.8rem; }
.job :global(svg) { grid-area: 1 / 3 / 3; color: var(--muted-foreground); font-size: 0.85rem; }
