@import "stet/look";

@palette { color: #f7b916; gray: warm; buttons: ink }

:root {
  --background: var(--card);
  --bus-yellow: #f7b916;
  --panel-radius: 0.9rem;
  --paper: #f4f2ec;
  --wasted: #d9480f;
  --off-road: #474d58;
}

@media screen and (prefers-color-scheme: dark) {
  :root { --paper: #0f0f10; --wasted: #ff9270; --off-road: #9aa3b2; }
}

html, body { background: var(--paper); }

/* Each service has a color, which it keeps in every drawing. */
[class*="rung-"] { --rung: oklch(0.76 0.13 var(--hue)); --on-rung: #16181c; }
.rung-0, .rung-6, .rung-12 { --hue: 190; }
.rung-1, .rung-7 { --hue: 255; }
.rung-2, .rung-8 { --hue: 310; }
.rung-3, .rung-9 { --hue: 85; }
.rung-4, .rung-10 { --hue: 140; }
.rung-5, .rung-11 { --hue: 0; }

.panel {
  display: grid;
  grid-template-columns: minmax(0, 1fr);
  gap: 0.9rem;
  padding: clamp(0.9rem, 2vw, 1.25rem);
  border: 1px solid var(--border);
  border-radius: var(--panel-radius);
  background: var(--card);
}

.panel h2 { margin: 0; font-size: 1.1rem; font-weight: 700; }
.panel p { margin: 0; }
.panel > header { display: flex; flex-wrap: wrap; align-items: center; justify-content: space-between; gap: 0.6rem 1.5rem; }
.panel hgroup { flex: 1 1 20rem; }
.panel hgroup p, .aside { color: var(--muted-foreground); font-size: 0.85rem; }
.no-ladder { justify-items: center; padding-block: 4rem; text-align: center; }
.no-ladder p { max-width: 32rem; }

.fields { display: grid; grid-template-columns: repeat(2, minmax(0, 1fr)); align-items: start; gap: 0.7rem; }
.fields .whole { grid-column: 1 / -1; }
.fields input { min-width: 0; width: 100%; }
.input:has([aria-invalid=true]) { border-color: var(--destructive); }
.toolbar { --gap: 0.25rem; }

.letter {
  display: inline-grid;
  flex: none;
  place-items: center;
  width: 1.5rem;
  height: 1.5rem;
  border-radius: 0.4rem;
  background: var(--rung);
  color: var(--on-rung);
  font-size: 0.85rem;
  font-weight: 700;
  print-color-adjust: exact;
}

.legend { display: flex; flex-wrap: wrap; gap: 0.2rem 1rem; margin: 0; padding: 0; font-size: 0.8rem; list-style: none; }
.legend li { display: flex; align-items: center; gap: 0.35rem; margin: 0; color: var(--muted-foreground); }
.toolbar .new-bus { margin-inline-start: 0.4rem; border: 1px solid var(--input); background: var(--card); }

@media print {
  html, body { background: none; }
  .toolbar, .panel.picker, .panel.method, .panel > header > button { display: none; }
  .panel { break-inside: avoid; }
}

/* On a narrow screen a visit's row is a card, whose jobs get the room that the rest don't need. */
.visits td:has(.letter, .bill) { flex: none; min-width: 3.2rem; }
.visits td:has(.jobs) { flex: 1 1 0; }
