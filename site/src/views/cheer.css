.cheer {
  pointer-events: none;
}

.glow {
  fill: none;
  stroke: var(--gold);
  stroke-width: 1.2;
  filter: drop-shadow(0 0 3px var(--gold));
}

.ripple {
  fill: rgb(240 194 94 / 0.3);
  stroke: #e9a91f;
  stroke-width: 0.6;
  opacity: 0;
}

.spark {
  fill: var(--gold);
  opacity: 0;
  transform-box: fill-box;
  transform-origin: center;
}

@media (prefers-reduced-motion: no-preference) {
  .glow { animation: light-up 0.6s ease-out }
  .ripple { animation: ripple 0.9s ease-out }
  .spark { animation: fly 1.3s ease-out }
}

@keyframes light-up {
  from { opacity: 0 }
}

@keyframes ripple {
  from { opacity: 1; scale: 0.8 }
  to { scale: 1.9 }
}

@keyframes fly {
  from { opacity: 1; scale: 0.2 }
  60% { opacity: 0.9 }
  to { translate: 0 -30px; rotate: 100deg; scale: 0.8 }
}
