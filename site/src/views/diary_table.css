form { display: flex; flex-flow: row wrap; align-items: end; gap: 0.6rem; }
.download { justify-self: start; }

@media print {
  form, .download, .diary.unset { display: none; }
}
