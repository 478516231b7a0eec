.goal {
  display: grid;
  grid-template-columns: repeat(var(--tally-columns), 1fr);
  gap: 0.5rem;
  margin: 0;
  padding: 0;
  list-style: none;
}

.tally {
  overflow: hidden;
  border-radius: 0.6rem;
  background: var(--paper);
  color: #5b5444;
  text-align: center;
  box-shadow: 0 2px 6px rgb(0 0 0 / 0.4);
}

.tally p {
  margin: 0;
  font-size: 0.8rem;
  font-variant-numeric: tabular-nums;
}

.tally .wanted {
  display: flex;
  align-items: center;
  justify-content: center;
  gap: 0.12em;
  padding-top: 0.2em;
  color: var(--suit);
  font: 700 var(--tally-size) / 1.1 var(--font-heading);
}

.wanted strong {
  font-weight: inherit;
}

.wanted :global(.suit-icon) {
  font-size: 0.82em;
}

.tally .advice {
  display: flex;
  align-items: center;
  justify-content: center;
  gap: 0.2em;
  margin-top: 0.3em;
  padding: 0.2em 0;
  background: #e6dcc3;
  color: #3d3728;
  font-weight: 600;
  transition: background 0.2s;
}

.met .advice {
  background: #1f7a59;
  color: white;
}
