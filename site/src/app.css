.page { max-width: 86rem; margin-inline: auto; padding: 0 clamp(0.6rem, 2vw, 1.5rem) 3rem; }

.masthead { display: flex; flex-wrap: wrap; align-items: center; gap: 0.5rem 0.8rem; padding-block: 1rem; }
.masthead img { width: 2.6rem; }
.masthead hgroup { flex: 1 1 15rem; }
.masthead h1 { margin: 0; font-size: 1.3rem; font-weight: 800; letter-spacing: -0.01em; }
.masthead p { margin: 0; color: var(--muted-foreground); font-size: 0.9rem; }

main, .inputs, .details { display: grid; grid-template-columns: minmax(0, 1fr); align-content: start; gap: 1rem; }

@media (44rem <= width < 72rem) {
  .inputs { grid-template-columns: 2fr 3fr; align-items: start; }
}

/* On a wide screen the inputs stay in view beside the results that they change. */
@media screen and (width >= 72rem) {
  main { grid-template: "inputs answer" auto "inputs details" 1fr / 21.5rem minmax(0, 1fr); }
  .answer { grid-area: answer; }
  .details { grid-area: details; }

  .inputs {
    grid-area: inputs;
    position: sticky;
    top: 1rem;
    align-self: start;
    max-height: calc(100dvh - 2rem);
    overflow-y: auto;
    scrollbar-width: thin;
  }
}
.page > .alert { margin-bottom: 1rem; }
