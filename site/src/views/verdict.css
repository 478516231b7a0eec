.verdict {
  min-height: 1.5em;
  color: var(--muted-foreground);
}

.verdict p {
  margin: 0;
}

.fault {
  color: var(--fault-text);
}

/* This is the same ring that marks a partly covered pip. */
.fault::before {
  content: "";
  display: inline-block;
  width: 0.9em;
  height: 0.9em;
  margin-inline-end: 0.45em;
  border: 2px solid;
  border-radius: 50%;
  vertical-align: -0.1em;
}

.solved strong {
  color: var(--gold);
  font: italic 700 1.7rem / 1.2 var(--font-heading);
}
