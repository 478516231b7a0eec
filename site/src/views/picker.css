.picker {
  width: min(38rem, 100vw - 1rem);
  max-width: none;
}

.deck {
  display: grid;
  grid-template-columns: repeat(5, minmax(0, 1fr));
  gap: 0.4rem;
}

.deck button {
  display: flex;
  align-items: center;
  justify-content: center;
  gap: 0.1em;
  height: 2.75rem;
  border-radius: 0.35rem;
  background: var(--paper);
  color: var(--suit);
  font: 700 1.25rem / 1 var(--font-heading);
  touch-action: manipulation;
}

.deck button:disabled {
  opacity: 0.25;
}

@media (min-width: 36rem) {
  .deck {
    grid-template-columns: repeat(10, minmax(0, 1fr));
  }

  .deck button {
    flex-direction: column;
    height: 4rem;
  }
}
