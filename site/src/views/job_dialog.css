h2 { overflow-wrap: anywhere; }
fieldset { margin: 0; padding: 0; border: 0; }
legend { margin-bottom: 0.5rem; padding: 0; color: var(--muted-foreground); font-size: 0.85rem; font-weight: 400; }
.limits { display: grid; grid-template-columns: repeat(3, minmax(0, 1fr)); align-items: start; gap: 0.6rem; }
.limits input, select { width: 100%; min-width: 0; }
.in-days { min-height: 1lh; }
.in-days strong:not(.danger) { color: var(--foreground); }
.remove { margin-inline-end: auto; }
