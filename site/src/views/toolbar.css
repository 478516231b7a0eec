.toolbar {
  display: grid;
  grid-auto-flow: column;
  grid-auto-columns: minmax(0, 1fr);
  gap: 0.4rem;
}

.toolbar :global(button) {
  flex-direction: column;
  gap: 0.15rem;
  height: auto;
  padding: 0.4rem 0;
  font-size: clamp(0.66rem, var(--panel-width, 18rem) / 23, 0.78rem);
  touch-action: manipulation;
}
