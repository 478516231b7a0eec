/* It keeps room for its reasons, or the mat would shift under a finger as they came and went. */
.standing {
  min-height: var(--standing-height);
  color: var(--muted-foreground);
  font-size: 0.85rem;
  line-height: 1.1rem;
}

.standing strong {
  color: var(--foreground);
  font: italic 700 1.2rem / 1.5rem var(--font-heading);
}

.fair strong {
  color: var(--gold);
}

.standing p,
.standing ul {
  margin: 0;
  padding: 0;
}

/* Each reason starts with a small copy of its mark on the mat. */
.reason {
  display: inline-block;
  margin-inline-end: 0.6em;
  color: var(--fault-text);
}

.reason::before {
  content: "";
  display: inline-block;
  width: 0.9em;
  height: 0.9em;
  margin-inline-end: 0.4em;
  border: 2px solid;
  vertical-align: -0.1em;
}

.off_mat::before { background: var(--fault) }
.partial::before { border-radius: 50% }
.near_rim, .near_edge { color: var(--near-text) }
.near_rim::before { border: 1px dashed }
.tight_hole { color: var(--hole-text) }
.tight_hole::before { border-style: dotted }
.solved_by_fan { color: inherit }
.solved_by_fan::before { content: none }

@media (min-width: 46rem) and (orientation: landscape) {
  .reason {
    display: block;
    margin: 0.2rem 0 0;
  }
}
