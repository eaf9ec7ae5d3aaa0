nav { display: flex; gap: 0.2rem }

nav button.plain {
  display: grid;
  justify-items: center;
  gap: 0;
  width: 2.9rem;
  padding: 0.2rem 0.1rem 0.1rem;
  border: 1px solid transparent;
  border-radius: 8px;
  background: none;
  font-size: 0.72rem;
  line-height: 1.2;
}

nav button.plain[aria-current="true"] {
  border-color: var(--peel);
  background: rgb(249 160 58 / 0.12);
}

nav button:disabled { opacity: 0.35 }

svg { width: 2rem; height: 1.8rem; fill: var(--faint-chalk) }
circle { stroke: var(--panel); stroke-width: 0.1 }
.finished svg { fill: var(--peel) }

.finale {
  grid-area: tools;
  display: grid;
  align-content: center;
  justify-items: center;
  gap: 0.45rem;
  padding: 0 1rem 1.25rem;
  text-align: center;
}

.finale h2 { color: var(--peel); font-style: italic }
.finale p { margin: 0 }
.finale button { min-height: 2.75rem; padding-inline: 1.1rem; font-size: 0.95rem }

@variant narrow-window {
  nav { order: 1; justify-content: space-between; width: 100% }

  nav button.plain {
    display: flex;
    align-items: end;
    justify-content: center;
    flex: 1;
    padding: 0.2rem 0;
  }

  svg { width: 1.5rem; height: 1.4rem }
}

@variant short-phone {
  nav { flex: 1; order: 0; gap: 0; width: auto }
  nav button.plain { display: grid; flex: 1; width: auto; padding: 0.1rem 0 0 }
  svg { width: 1.5rem; height: 1.4rem }
}

@variant sideways-phone {
  .finale { gap: 0.2rem; padding: 0.3rem 0.4rem 0.3rem 0 }
  .finale h2 { font-size: 1.15rem }
  .finale button { padding-inline: 0.7rem; font-size: 0.85rem }
}
