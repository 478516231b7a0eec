.coach {
  z-index: 1;
  grid-area: coach;
  align-self: start;
  padding: 0.1rem 0 0.1rem 0.8rem;
  border-inline-start: 2px solid rgb(240 194 94 / 0.5);
  color: #d8ccb8;
  font-size: 0.9rem;
}

.coach p {
  margin: 0;
}

.coach svg {
  display: block;
  width: clamp(8rem, 100dvh - 35rem, 100%);
  max-width: 14rem;
  margin: 0 auto 0.4rem;
}
