.stage {
  position: relative;
  aspect-ratio: 1000 / 720;
  border-radius: 18px;
  background: #8fc567;
  box-shadow: 0 8px 28px -12px #4a2c1066;
}

canvas {
  position: absolute;
  inset: 0;
  width: 100%;
  height: 100%;
  border-radius: inherit;
}

#scene {
  touch-action: pinch-zoom;
}

.aiming {
  cursor: crosshair;
}
