.hand {
  display: flex;
  flex-wrap: wrap;
  justify-content: center;
  gap: 0.5rem 0.6rem;
  max-width: calc(var(--slots-per-row) * (var(--slot-width) + 0.6rem));
  margin-inline: auto;
}

/* The last row is kept free for the aim, so that taking a hint doesn't move the buttons below. */
.slot {
  display: grid;
  grid-template: auto auto 1rem / minmax(0, 1fr);
  width: var(--slot-width);
  text-align: center;
  white-space: nowrap;
}

.slot button {
  display: block;
  width: 100%;
  padding: 0;
  border-radius: 6% / 4.3%;
  box-shadow: 0 2px 5px rgb(0 0 0 / 0.5);
  transition: translate 0.12s, box-shadow 0.12s;
}

.slot svg {
  display: block;
  width: 100%;
  height: auto;
}

/* These cards are small, so their numbers are printed larger. */
.slot :global(.index) {
  font-size: 9px;
}

.slot button:hover {
  translate: 0 -2px;
}

.slot button[aria-pressed="true"] {
  translate: 0 -3px;
  box-shadow: 0 0 0 3px var(--gold), 0 4px 10px rgb(0 0 0 / 0.6);
}

.showing {
  margin-top: 0.2rem;
  color: var(--muted-foreground);
  font-size: 0.78rem;
  font-variant-numeric: tabular-nums;
}

.faulty .showing {
  color: var(--fault-text);
  font-weight: 700;
}

.aim {
  border-radius: 1em;
  background: var(--hint);
  color: #06242e;
  font-size: 0.72rem;
  font-weight: 600;
  line-height: 1rem;
}
