.stage {
  grid-area: stage;
  position: relative;
  margin-top: 1.5rem;
}

canvas {
  position: absolute;
  width: 100%;
  height: 100%;
  touch-action: none;
  cursor: grab;
}

canvas.pointing { cursor: pointer }

.explode {
  position: absolute;
  inset: auto 1rem 0.25rem auto;
  display: grid;
  justify-items: end;
  gap: 0.3rem;
}

/* On a phone, an arrow can be turned under this corner. Only the button may keep a tap from it. */
.explode.over-arrows { pointer-events: none }
.explode button { pointer-events: auto }

#buried {
  margin: 0;
  padding: 0.1rem 0.5rem;
  border-radius: 1rem;
  background: rgb(13 31 24 / 0.75);
  color: #a9e2ff;
  pointer-events: none;
}
#buried::before { content: "● " / "" }

.explode button[aria-pressed="true"] {
  border-color: var(--peel);
  color: var(--peel);
}

@variant small-window {
  .explode { inset: auto 0.6rem 0.15rem auto; font-size: 0.8rem }
  .explode button { min-height: 2rem; font-size: 0.8rem }
}

@variant short-phone {
  .stage { margin-top: 0 }

  /* Side by side, these stay below the oranges. */
  .explode { bottom: 0.3rem; grid-auto-flow: column; align-items: center }
}
