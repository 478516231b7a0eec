.help {
  width: min(36rem, 100vw - 1rem);
  max-width: none;
}

.help p,
.help ul,
.help h3 {
  margin: 0;
}

.help strong {
  color: var(--gold);
}

.keys {
  display: grid;
  grid-template-columns: repeat(auto-fill, minmax(9rem, 1fr));
  gap: 0.2rem 1.5rem;
}
