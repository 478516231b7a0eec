.toolbar {
  display: grid;
  gap: 0.4rem;
}

.toolbar button {
  min-width: 0;
  padding-inline: 0.3rem;
  touch-action: manipulation;
}

.card-tools {
  grid-template-columns: repeat(var(--tool-columns), 1fr);
}

.history {
  grid-auto-columns: 1fr;
  grid-auto-flow: column;
}

.toolbar button {
  flex-direction: column;
  gap: 0.15rem;
  height: auto;
  padding-block: 0.4rem;
  font-size: 0.78rem;
}

.history button {
  border-color: transparent;
  background: none;
  box-shadow: none;
}

.history button:enabled:hover {
  background: rgb(255 255 255 / 0.07);
}
