#canvas {
  display: block;
  width: 100%;
  height: 100%;
  background: radial-gradient(var(--border) 1px, transparent 1.3px) 0 0 / 22px 22px, var(--canvas);
  touch-action: none;
  user-select: none;
}
