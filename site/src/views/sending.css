.sending {
  z-index: 1;
  grid-area: var(--under-mat);
  align-self: start;
  margin-bottom: 0.4rem;
  display: grid;
  grid-template-columns: 1fr 1fr;
  gap: 0.4rem;
}

.sending button {
  height: 2.6rem;
}
