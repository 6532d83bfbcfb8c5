.controls { display: flex; flex-wrap: wrap; align-items: end; gap: 0.8rem 1.5rem; }
.controls > label { padding-bottom: 0.4rem; }
.controls > button { margin-inline-start: auto; }
.base-field { width: 9rem; }
.base-field :global(input) { width: 100%; min-width: 0; }
.verdict { font-weight: 600; overflow-wrap: anywhere; }
