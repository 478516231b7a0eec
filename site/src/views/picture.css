.mat {
  filter: drop-shadow(0 2px 4px rgb(0 0 0 / 0.5));
}

.mat-shadow {
  fill: rgb(0 0 0 / 0.3);
}

.binding {
  fill: #7a4c29;
}

.felt {
  fill: #1c6a50;
  stroke: #0f3f30;
  stroke-width: 0.6;
}

.stitches {
  fill: none;
  stroke: #e2c48c;
  stroke-width: 0.4;
  stroke-dasharray: 1.2 0.8;
}

.inlay {
  fill: none;
  stroke: rgb(255 240 200 / 0.16);
  stroke-width: 0.4;
}

.shadow {
  fill: rgb(20 14 4 / 0.055);
}

.lettering path {
  fill: none;
}

.lettering text {
  fill: rgb(255 236 190 / 0.55);
  font: 4.6px var(--font-heading);
  letter-spacing: 0.7px;
  text-anchor: middle;
  text-transform: uppercase;
}
