.coach {
  z-index: 1;
  grid-area: coach;
  align-self: start;
  padding: 0.1rem 0 0.1rem 0.8rem;
  border-inline-start: 2px solid rgb(240 194 94 / 0.5);
  color: #d8ccb8;
  font-size: 0.9rem;
}

.coach p {
  margin: 0;
}

/* On a phone, the answer comes straight after the mat, with its steps beside it. */
.answer {
  grid-area: var(--under-mat);
  display: grid;
  grid-template-columns: min(10rem, 42vw) 1fr;
  align-items: center;
  gap: 0.4rem 0.6rem;
  padding: 0;
  border: 0;
}

@media (min-width: 46rem) and (orientation: landscape) {
  .answer {
    grid-template-columns: 1fr;
  }

  .answer svg {
    width: clamp(8rem, 100dvh - 36rem, 100%);
    max-width: 14rem;
    margin-inline: auto;
  }
}
