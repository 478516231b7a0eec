/* Its height is fixed, or the mat would shift under a finger whenever the words wrapped. */
.verdict {
  height: var(--verdict-height);
  font-size: 0.85rem;
  line-height: 1.3;
  color: var(--muted-foreground);
}

.verdict p {
  margin: 0;
}

.fault {
  color: var(--fault-text);
}

/* This is the same ring that marks a partly covered pip. */
.fault::before {
  content: "";
  display: inline-block;
  width: 0.9em;
  height: 0.9em;
  margin-inline-end: 0.45em;
  border: 2px solid;
  border-radius: 50%;
  vertical-align: -0.1em;
}

.solved strong {
  color: var(--gold);
  font: italic 700 calc(var(--verdict-height) * 0.9) / 1 var(--font-heading);
}
