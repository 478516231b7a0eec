.partial {
  fill: rgb(139 63 240 / 0.13);
  stroke: var(--fault);
  stroke-width: 0.7;
}

.overhang {
  fill: rgb(139 63 240 / 0.45);
  stroke: var(--fault);
  stroke-width: 1;
}
