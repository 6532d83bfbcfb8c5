.page { max-width: 86rem; margin-inline: auto; padding: 0 clamp(0.6rem, 2vw, 1.5rem) 3rem; }

.masthead { display: flex; flex-wrap: wrap; align-items: center; gap: 0.5rem 0.8rem; padding-block: 1rem; }
.masthead img { width: 2.6rem; }
.masthead hgroup { flex: 1 1 15rem; }
.masthead h1 { margin: 0; font-size: 1.3rem; font-weight: 800; letter-spacing: -0.01em; }
.masthead p { margin: 0; color: var(--muted-foreground); font-size: 0.9rem; }
