.history :global(button) {
  border-color: transparent;
  background: none;
  box-shadow: none;
}

.history :global(button:enabled:hover) {
  background: rgb(255 255 255 / 0.07);
}
