.table {
  display: block;
  width: min(100cqw, 100cqh);
  overflow: visible;
  touch-action: none;
  user-select: none;
  -webkit-user-select: none;
  -webkit-tap-highlight-color: transparent;
}

.table :global(.face) {
  cursor: grab;
}

.moving,
.moving :global(*) {
  cursor: grabbing !important;
}
