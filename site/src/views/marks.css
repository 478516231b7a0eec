.partial {
  fill: none;
  stroke: var(--fault);
  stroke-width: 0.25;
  pointer-events: none;
}

.partial circle {
  fill: rgb(139 63 240 / 0.09);
  stroke-width: 0.7;
}

.overhang {
  fill: rgb(139 63 240 / 0.45);
  stroke: var(--fault);
  stroke-width: 1;
}

.target {
  pointer-events: none;
}

.halo {
  fill: rgb(25 180 224 / 0.3);
  stroke: #06242e;
  stroke-width: 2.4;
}

.place {
  fill: none;
  stroke: var(--hint);
  stroke-width: 1.4;
}

.dot {
  fill: #075a78;
  stroke: white;
  stroke-width: 1.2;
  paint-order: stroke;
  transform: scale(0.4);
}
