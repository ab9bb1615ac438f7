.stage {
  position: absolute;
  inset: 0;
  background: #a5d6ee;
}

canvas {
  position: absolute;
  width: 100%;
  height: 100%;
}
