.summary {
  --asphalt: #23262b;
  display: grid;
  gap: 1.25rem;
  padding: clamp(1rem, 2.5vw, 1.75rem);
  border-radius: var(--panel-radius);
  background: var(--asphalt);
  color: #f4f2ec;
  container-type: inline-size;
  print-color-adjust: exact;
}

h2 { margin: 0; font-size: clamp(1.5rem, 3.4vw, 2.4rem); font-weight: 500; line-height: 1.1; letter-spacing: -0.02em; }
h2 strong { color: var(--bus-yellow); font-weight: 800; }

.roads { display: grid; gap: 0.8rem; }
figure { margin: 0; }
figcaption { display: flex; justify-content: space-between; gap: 1rem; margin-bottom: 0.3rem; color: #f4f2ec; font-size: 0.85rem; }
figcaption span + span { color: #b4b8bf; text-align: end; }

.road { display: flex; align-items: center; height: 2.6rem; padding-inline: 0.5rem 1rem; border-radius: 0.5rem; background: #383c44; }
.bus { width: 3.6rem; margin-inline-end: 0.4rem; }

.lane {
  position: relative;
  flex: 1;
  height: 100%;
  background: repeating-linear-gradient(90deg, #727884 0 10px, transparent 10px 20px) center / 100% 2px no-repeat;
}

.stop {
  position: absolute;
  top: 50%;
  width: 3px;
  height: 1.6rem;
  border-radius: 2px;
  background: var(--rung, #ff9270);
  translate: -50% -50%;
}

.stop b { display: none; }
.lettered { display: grid; place-items: center; width: 1.6rem; border-radius: 0.4rem; }
.lettered b { display: block; color: var(--on-rung); font-size: 0.85rem; }

.days { margin: 0; padding: 0; border: 0; font-size: 0.82rem; }
.days summary { width: fit-content; padding: 0; color: #b4b8bf; font-size: inherit; font-weight: 400; }
.days summary:focus-visible { outline: 2px solid var(--bus-yellow); }
.days dl { display: block; margin: 0; }
.days dt { margin-top: 0.4rem; }

@media print {
  .days:not([open]) { display: none; }
}

.figures { display: grid; grid-template-columns: repeat(4, 1fr); gap: 1rem 1.25rem; margin: 0; }
dt, .note { color: #b4b8bf; font-size: 0.82rem; font-weight: 400; line-height: 1.3; }
dd { margin: 0; }
.figure { font-size: 1.65rem; font-weight: 700; line-height: 1.3; overflow-wrap: anywhere; }
.saving .figure { color: #7fe0a3; }
.loss .figure { color: #ff9270; }

@container (width < 38rem) {
  .figures { grid-template-columns: 1fr 1fr; }
  .figure { font-size: 1.35rem; }
  .bus { width: 2.6rem; }
  .stop { width: 2px; }
  .lettered { width: 0.4rem; }
  .lettered b { display: none; }
}
