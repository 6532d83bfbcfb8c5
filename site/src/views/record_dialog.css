.record { width: 38rem; }
fieldset { display: grid; gap: 0.5rem; min-width: 0; margin: 0; padding: 0; border: 0; }
legend, .alert { overflow-wrap: anywhere; }
legend { margin-bottom: 0.2rem; padding: 0; font-weight: 700; }
label { color: var(--muted-foreground); font-size: 0.8rem; font-weight: 400; }
input { width: 100%; min-width: 0; color: var(--foreground); scroll-margin-block: 5rem; }
.readings { display: grid; grid-template-columns: repeat(3, minmax(0, 1fr)); gap: 0.3rem 0.6rem; }

@media (width >= 34rem) {
  .miles { grid-column: 2; }
}

@media (width < 34rem) {
  .readings { grid-template-columns: repeat(2, minmax(0, 1fr)); }
  .when { grid-column: 1 / -1; }
}
