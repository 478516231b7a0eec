.paper {
  fill: var(--paper);
  stroke: #a99f88;
}

.pip,
.index,
.suit-icon {
  fill: var(--suit);
}

.index {
  font: 700 7px var(--font-heading);
  letter-spacing: -0.4px;
  text-anchor: middle;
}

.suit-icon {
  width: 1em;
  height: 1em;
  flex: none;
}
