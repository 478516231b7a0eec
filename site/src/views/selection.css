.edge,
.buried-edge,
.buried-pip,
.stem {
  fill: none;
  pointer-events: none;
}

.edge,
.stem {
  stroke: #e9a91f;
  stroke-width: 0.9;
}

.buried-edge {
  stroke: #c98f16;
  stroke-width: 0.45;
  stroke-dasharray: 1.6 1.4;
}

.buried-pip {
  stroke: var(--suit);
  stroke-width: 0.3;
  stroke-dasharray: 0.6 0.7;
  opacity: 0.55;
}

.knob {
  cursor: grab;
}

.knob circle {
  fill: var(--gold);
  stroke: #6b4a0b;
  stroke-width: 0.3;
}

.knob:hover circle {
  fill: #ffdd8c;
}

.knob path {
  fill: none;
  stroke: #35240a;
  stroke-width: 0.6;
  stroke-linecap: round;
  stroke-linejoin: round;
}
