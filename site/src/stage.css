.stage {
  grid-area: stage;
  position: relative;
  margin-top: 1.5rem;
}

canvas {
  position: absolute;
  width: 100%;
  height: 100%;
  touch-action: none;
  cursor: grab;
}

canvas.pointing { cursor: pointer }

.explode {
  position: absolute;
  inset: 1.25rem 1rem auto auto;
}

button.explode[aria-pressed="true"] {
  border-color: var(--peel);
  color: var(--peel);
}
