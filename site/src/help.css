.first-steps {
  position: absolute;
  inset: 1.6rem 1.5rem auto auto;
  display: grid;
  gap: 0.3rem;
  width: min(16.5rem, 32%);
  color: var(--faint-chalk);
  line-height: 1.35;
  pointer-events: none;
}

.first-steps strong {
  color: var(--chalk);
  font: italic 700 1.2rem/1.2 var(--font-heading);
}

.help {
  width: 44rem;
  max-width: calc(100vw - 1.5rem);
  border: 4px solid var(--wood);
  background: var(--slate);
  color: var(--chalk);
}

.top { display: flex; align-items: center; justify-content: space-between }
.help p, .help ul { max-width: none; margin-block: 0.6rem; color: inherit }
.help b { color: var(--peel) }
.keys { columns: 12.5rem; font-size: 0.85rem }

@variant small-window {
  .first-steps { inset: 0.8rem 0.5rem auto auto; width: 36%; font-size: 0.72rem; text-align: right }
  .first-steps strong { font-size: 0.9rem }
}
