.crate {
  min-height: 0;
  overflow: auto;
  padding: 0.5rem;
  border: 7px solid #b9854a;
  border-color: #cf9f63 #a8763f var(--wood) #b9854a;
  border-radius: 6px;
  background: repeating-linear-gradient(#3d2814 0 44px, #23160a 44px 47px);
  box-shadow: inset 0 3px 14px rgb(0 0 0 / 0.6);
}

ul {
  display: grid;
  grid-template-columns: repeat(3, 1fr);
  gap: 0.25rem;
  margin: 0;
  padding: 0;
  list-style: none;
}

ul.roomy { grid-template-columns: repeat(2, 1fr) }
li { margin: 0 }

/* The grocer's answer takes some of the crate's height, and every mark should still show. */
ul.crowded { grid-template-columns: repeat(4, minmax(0, 1fr)) }
.crowded button.plain { padding-inline: 0 }

button.plain {
  position: relative;
  display: grid;
  justify-items: center;
  gap: 0;
  width: 100%;
  padding: 0.25rem;
  border: 2px solid transparent;
  border-radius: 8px;
  background: none;
  font-size: 0.75rem;
  line-height: 1.2;
}

canvas {
  width: 100%;
  aspect-ratio: 160 / 96;
  filter: drop-shadow(0 2px 2px rgb(0 0 0 / 0.6));
}

button.plain[aria-pressed="true"] {
  border-color: var(--peel);
  background: rgb(249 160 58 / 0.16);
}

.placed canvas { opacity: 0.22 }
.placed span { color: #b39d80; text-decoration: line-through }

.named canvas { opacity: 0.8 }
.named span, .pinned span { color: inherit }

.mark {
  position: absolute;
  inset: 0 0 auto auto;
  display: grid;
  padding: 0.15rem;
  border-radius: 50%;
  background: #14202b;
  color: #fff;
  font-size: 0.9rem;
}

.named .mark :global(svg) { fill: currentColor }

@variant small-window {
  .crate { padding: 0.2rem; border-width: 4px }

  ul, ul.roomy, ul.crowded {
    grid-template-columns: none;
    grid-auto-flow: column;
    grid-auto-columns: 5.1rem;
    justify-content: safe center;
  }

  /* Only a few clusters show at once, so those that are left come first. */
  li:has(.placed) { order: 1 }
  li:has(.named, .pinned) { order: -1 }
}

@variant sideways-phone {
  .crate { flex: 1; padding: 0.1rem; border-width: 3px }
  ul, ul.roomy, ul.crowded { grid-template-columns: repeat(4, minmax(0, 1fr)); grid-auto-flow: row; gap: 0 }
  button.plain { padding: 0.1rem 0; font-size: 0.7rem }
}

@variant short-upright-phone {
  .crate { padding: 0.1rem; border-width: 3px }
  ul, ul.roomy, ul.crowded { grid-auto-columns: 4.4rem }
  button.plain { padding: 0.1rem 0; font-size: 0.7rem }
}

/* On the lowest of sideways phones, an answer leaves the crate little height. */
@media (min-width: 34rem) and (max-height: 22.5rem) {
  ul:has(.mark) canvas { width: 60% }
}
