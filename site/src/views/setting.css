.on-paper { display: none; }

/* What's in the field may not have been entered yet, so paper gets the figure that's in use. */
@media print {
  input, small { display: none; }
  .on-paper { display: block; flex: 1; color: var(--foreground); }
}
