.toolbar {
  display: grid;
  grid-auto-flow: column;
  grid-auto-columns: minmax(0, 1fr);
  gap: 0.4rem;
}

.toolbar button {
  flex-direction: column;
  gap: 0.15rem;
  height: auto;
  padding: 0.4rem 0;
  font-size: clamp(0.66rem, var(--panel-width, 18rem) / 23, 0.78rem);
  touch-action: manipulation;
}

.history button {
  border-color: transparent;
  background: none;
  box-shadow: none;
}

.history button:enabled:hover {
  background: rgb(255 255 255 / 0.07);
}

/* It has a row of its own, so that taking a hint moves no other button. */
.afresh {
  touch-action: manipulation;
}

/* There's room for either sentence, so that a tuck doesn't move the buttons below. */
.switch {
  display: grid;
  grid-template-columns: auto 1fr;
  align-items: center;
  gap: 0.7rem;
  min-height: 3rem;
}

.switch label {
  margin: 0;
  white-space: nowrap;
}

.switch p {
  margin: 0;
  color: var(--muted-foreground);
  font-size: 0.75rem;
  line-height: 1rem;
}

.switch .needed {
  color: var(--gold);
}

@media (min-width: 46rem) and (orientation: landscape) {
  .switch {
    grid-template: auto 2rem / 1fr;
    gap: 0.2rem;
  }
}
