.stage {
  position: absolute;
  inset: 0;
  background: #a5d6ee;
  cursor: grab;
  touch-action: none;
  user-select: none;
}

canvas {
  position: absolute;
  width: 100%;
  height: 100%;
}
