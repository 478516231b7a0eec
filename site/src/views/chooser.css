.chooser {
  width: min(32rem, 100vw - 1rem);
  max-width: none;
}

h3 {
  margin: 0 0 0.5rem;
  font: 700 1.2rem var(--font-heading);
}

h3 small {
  margin-inline-start: 0.6em;
  color: var(--muted-foreground);
  font: 400 0.8rem var(--font-sans);
  letter-spacing: 0;
}

.tiles {
  display: grid;
  grid-template-columns: repeat(7, minmax(0, 1fr));
  gap: clamp(0.3rem, 1.5vw, 0.6rem);
}

/* Each tile is a little card. */
.tiles button {
  display: flex;
  flex-direction: column;
  align-items: center;
  justify-content: center;
  gap: 0.1rem;
  aspect-ratio: 63 / 84;
  border-radius: 0.35rem;
  text-align: center;
  white-space: normal;
  transition: translate 0.12s;
}

.tiles button:hover {
  translate: 0 -3px;
}

.tile {
  background: var(--paper);
  color: #1d2438;
  font: 700 1.4rem / 1 var(--font-heading);
}

.tile.helped {
  background: #1f7a59;
  color: white;
}

.tile.unaided {
  background: var(--gold);
}

.tile :global(svg) {
  font-size: 0.7em;
}

.unaided :global(svg) {
  fill: currentColor;
}

.tile[aria-current] {
  box-shadow: 0 0 0 2px #1d1510, 0 0 0 4px var(--gold);
}

.fresh {
  border: 1px dashed var(--gold);
  padding: 0 0.4rem;
  color: var(--gold);
  font-size: 0.72rem;
  line-height: 1.1;
}

.make {
  width: 100%;
  border: 1px dashed var(--gold);
  color: var(--gold);
}
