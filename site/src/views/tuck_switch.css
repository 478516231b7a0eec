/* There's room for either sentence, so that a tuck doesn't move the buttons below. */
.switch {
  display: grid;
  grid-template-columns: auto 1fr;
  align-items: center;
  gap: 0.7rem;
  min-height: 3rem;
}

.switch label {
  margin: 0;
  white-space: nowrap;
}

.switch p {
  margin: 0;
  color: var(--muted-foreground);
  font-size: 0.75rem;
  line-height: 1rem;
}

.switch .needed {
  color: var(--gold);
}

@media (min-width: 46rem) and (orientation: landscape) {
  .switch {
    grid-template: auto 2rem / 1fr;
    gap: 0.2rem;
  }
}
