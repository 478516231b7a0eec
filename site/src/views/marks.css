.partial {
  fill: none;
  stroke: var(--fault);
  stroke-width: 0.25;
  pointer-events: none;
}

.partial circle {
  fill: rgb(139 63 240 / 0.09);
  stroke-width: 0.7;
}

.overhang {
  fill: rgb(139 63 240 / 0.45);
  stroke: var(--fault);
  stroke-width: 1;
}

.target {
  fill: none;
  stroke: #19b4e0;
  stroke-width: 0.35;
  pointer-events: none;
}

.target path {
  fill: rgb(25 180 224 / 0.1);
  stroke-width: 0.8;
}
