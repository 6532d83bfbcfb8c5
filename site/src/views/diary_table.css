.starts { display: flex; flex-flow: row wrap; align-items: end; gap: 0.6rem 1.5rem; }
form { display: flex; flex-flow: row wrap; align-items: end; gap: 0.6rem; }
form button { align-self: end; margin: 0; }
.download, .vouch { justify-self: start; }
.held-back { overflow-wrap: anywhere; }

@media print {
  form, .starts, .download, .vouch, .diary.unset { display: none; }
}

.jobs { color: var(--muted-foreground); overflow-wrap: anywhere; }
.catch-up { display: block; overflow-wrap: anywhere; }
