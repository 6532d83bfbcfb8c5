form { display: flex; flex-flow: row wrap; align-items: end; gap: 0.6rem; }
form button { align-self: end; margin: 0; }
.alert { flex-basis: 100%; }

@media print {
  form { display: none; }
}
