.method { display: block; padding-block: 0.4rem; }
summary { font-weight: 700; }
ul { display: grid; gap: 0.5rem; max-width: 46rem; margin: 0.8rem 0 0; color: var(--muted-foreground); }
b { color: var(--foreground); }
