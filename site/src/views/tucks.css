.tucks {
  display: grid;
  grid-template: 1.2rem 3rem / repeat(5, minmax(0, 1fr));
  gap: 0.15rem 0.4rem;
}

/* A draft or a homemade challenge can have tucks with only five cards. */
.tucks:has(button:nth-of-type(4):last-child) {
  grid-template-columns: repeat(4, minmax(0, 1fr));
}

.tucks p {
  grid-column: 1 / -1;
  margin: 0;
  color: var(--muted-foreground);
  font-size: 0.85rem;
  text-align: center;
}

.tucks button {
  flex-direction: column;
  gap: 0.15rem;
  height: auto;
  padding: 0;
  font-size: 0.78rem;
  touch-action: manipulation;
}

.prompt {
  grid-row: 1 / -1;
  display: grid;
  place-content: center;
  padding-inline: 0.5rem;
  border: 1px dashed var(--border);
  border-radius: var(--radius);
}

.chip {
  display: flex;
  align-items: center;
  padding: 0 0.25em;
  border-radius: 0.2rem;
  background: var(--paper);
  color: var(--suit);
  font: 700 0.9rem / 1.25 var(--font-heading);
}

.chip :global(.suit-icon) {
  width: 0.85em;
  height: 0.85em;
}

/* There's always room for the longest notice, or Undo would move from under the pointer. */
.slip {
  display: flex;
  align-items: center;
  justify-content: center;
  height: var(--notice-height);
  margin: calc(-0.8 * var(--panel-gap, 0.45rem)) 0;
  color: var(--gold);
  font-size: 0.85rem;
  line-height: 1.2;
  text-align: center;
}
