.help {
  width: min(36rem, 100vw - 1rem);
  max-width: none;
}

.help p,
.help ul {
  margin-block: 0.5rem;
}

.help h3 {
  margin-block: 1.2rem 0;
  font: 700 1.2rem var(--font-heading);
}

.help strong {
  color: var(--gold);
}

.keys {
  display: grid;
  grid-template-columns: repeat(auto-fill, minmax(9rem, 1fr));
  gap: 0.2rem 1.5rem;
}
