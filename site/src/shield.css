.shield {
  position: fixed;
  z-index: 2;
  aspect-ratio: 1;
  border-radius: 50%;
  translate: -50% -50%;
  touch-action: none;
  -webkit-tap-highlight-color: transparent;
}
