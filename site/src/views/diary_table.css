form { display: flex; flex-flow: row wrap; align-items: end; gap: 0.6rem; }
form button { align-self: end; margin: 0; }
.download { justify-self: start; }

@media print {
  form, .download, .diary.unset { display: none; }
}

.jobs { color: var(--muted-foreground); overflow-wrap: anywhere; }
