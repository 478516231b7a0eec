.hand {
  display: flex;
  flex-wrap: wrap;
  justify-content: center;
  gap: 0.5rem 0.6rem;
}

.slot {
  display: grid;
  gap: 0.2rem;
  width: var(--slot-width);
  text-align: center;
  white-space: nowrap;
}

.slot button {
  display: block;
  width: 100%;
  padding: 0;
  border-radius: 6% / 4.3%;
  box-shadow: 0 2px 5px rgb(0 0 0 / 0.5);
  transition: translate 0.12s, box-shadow 0.12s;
}

.slot svg {
  display: block;
  width: 100%;
  height: auto;
}

/* These cards are small, so their numbers are printed larger. */
.slot :global(.index) {
  font-size: 9px;
}

.slot button:hover {
  translate: 0 -2px;
}

.slot button[aria-pressed="true"] {
  translate: 0 -3px;
  box-shadow: 0 0 0 3px var(--gold), 0 4px 10px rgb(0 0 0 / 0.6);
}

.showing {
  color: var(--muted-foreground);
  font-variant-numeric: tabular-nums;
}

.faulty .showing {
  color: var(--fault-text);
}

.faulty .showing::before {
  content: "○ " / "Needs moving. ";
}

.aim {
  border-radius: 1em;
  background: var(--hint);
  color: #06242e;
  font-weight: 600;
}
