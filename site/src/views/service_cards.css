.cards { display: grid; grid-template-columns: repeat(auto-fill, minmax(12.3rem, 1fr)); gap: 0.7rem; }

.service {
  display: grid;
  grid-template: auto 1fr / minmax(0, 1fr);
  overflow: hidden;
  border: 1px solid var(--border);
  border-radius: 0.6rem;
  font-size: 0.85rem;
  break-inside: avoid;
}

.service header { padding: 0.5rem 0.7rem; background: var(--rung); color: var(--on-rung); print-color-adjust: exact; }
.service h3 { margin: 0; color: inherit; font-size: 1.05rem; font-weight: 800; }
.service header p { font-size: 0.78rem; line-height: 1.3; }

dl { display: flex; flex-direction: column; gap: 0.2rem; margin: 0; padding: 0.6rem 0.7rem; }
dl > div { display: flex; justify-content: space-between; gap: 0.5rem; }
dt { color: inherit; font: inherit; overflow-wrap: anywhere; }
dd { flex: none; margin: 0; font-variant-numeric: tabular-nums; }
.own dt { font-weight: 700; }
.free { color: var(--success); }
.off-road { margin-top: auto; padding-top: 0.4rem; color: var(--muted-foreground); }
.total { padding-top: 0.3rem; border-top: 1px solid var(--border); font-weight: 700; }
