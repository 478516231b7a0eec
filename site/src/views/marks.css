.partial {
  fill: none;
  stroke: var(--fault);
  stroke-width: 0.25;
  pointer-events: none;
}

.partial circle {
  fill: rgb(139 63 240 / 0.09);
  stroke-width: 0.7;
}

.overhang {
  fill: rgb(139 63 240 / 0.45);
  stroke: var(--fault);
  stroke-width: 1;
}

.near-edge,
.near-rim,
.rim-limit,
.tight-hole {
  fill: none;
  stroke: var(--near);
  pointer-events: none;
}

.near-edge {
  stroke-width: 0.25;
}

.near-edge rect {
  fill: rgb(11 99 246 / 0.09);
  stroke-width: 0.7;
}

.near-rim {
  stroke-width: 1.2;
  stroke-dasharray: 4 2;
}

.rim-limit {
  stroke: var(--near-text);
  stroke-width: 0.4;
}

.tight-hole {
  stroke: var(--hole);
  stroke-width: 1.2;
  stroke-dasharray: 0 2;
  stroke-linecap: round;
}

.backing {
  stroke: white;
  stroke-dasharray: none;
}

.target {
  pointer-events: none;
}

.halo {
  fill: rgb(25 180 224 / 0.3);
  stroke: #06242e;
  stroke-width: 2.4;
}

.place {
  fill: none;
  stroke: var(--hint);
  stroke-width: 1.4;
}

.dot {
  fill: #075a78;
  stroke: white;
  stroke-width: 1.2;
  paint-order: stroke;
  transform: scale(0.4);
}
