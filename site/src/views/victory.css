.victory {
  z-index: 1;
  grid-area: var(--under-mat);
  align-self: start;
  margin-bottom: 0.4rem;
  display: flex;
  flex-wrap: wrap;
  gap: 0.4rem;
}

.victory button {
  flex: 1 1 9rem;
  height: 2.9rem;
}

.primary {
  font-weight: 700;
}

.star {
  flex-basis: 100%;
  display: flex;
  align-items: center;
  justify-content: center;
  gap: 0.4em;
  margin: 0;
  color: var(--muted-foreground);
}

.earned {
  color: var(--gold);
}

.earned :global(svg) {
  fill: currentColor;
}
