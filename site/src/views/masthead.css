.masthead {
  z-index: 1;
  grid-area: masthead;
  display: flex;
  align-items: center;
  gap: 0.4rem;
}

h1 {
  flex: 1;
  margin: 0;
  color: var(--gold);
  font-size: 1.15rem;
  white-space: nowrap;
}

/* On a narrow phone, "Homemade challenge" takes two lines. */
.current {
  flex-shrink: 1;
  min-width: 0;
  line-height: 1;
  text-align: start;
  white-space: normal;
}

.current small {
  display: none;
  color: var(--muted-foreground);
  font-weight: 400;
}

@media (min-width: 46rem) and (orientation: landscape) {
  .masthead {
    flex-wrap: wrap;
    row-gap: var(--panel-gap);
  }

  h1 {
    flex-basis: 100%;
    font-size: clamp(1.3rem, min(2.5vw, 5vh), 2.3rem);
  }

  .current {
    flex: 1;
    justify-content: start;
  }
}

@media (min-width: 80rem) and (orientation: landscape) {
  .current small {
    display: inline;
    margin-inline-start: auto;
  }
}
