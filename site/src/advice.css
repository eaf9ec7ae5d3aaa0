.advice {
  display: grid;
  flex: none;
  align-content: space-between;
  gap: 0.5rem;
  min-height: 8.6rem;
  padding: 0.7rem 0.85rem;
  border: 4px solid var(--wood);
  border-radius: 6px;
  background: var(--slate);
}

h3 {
  display: flex;
  align-items: center;
  gap: 0.45rem;
  margin: 0 0 0.2rem;
  font: italic 700 1.2rem/1.2 var(--font-heading);
}

.good h3 { color: #b5e388 }
.bad h3 { color: #ff9d8f }

p { line-height: 1.35 }

.buttons { display: flex; gap: 0.3rem }
.buttons :global(button) { flex: 1 }

@variant small-window {
  .advice {
    grid-template-columns: 1fr auto;
    align-content: center;
    align-items: center;
    min-height: 5.6rem;
    padding: 0.3rem 0.6rem;
  }

  h3 { font-size: 1.05rem }
  p { font-size: 0.8rem }
  .buttons { flex-direction: column; gap: 0.2rem }

  .bad .buttons { align-self: end }
  .bad .buttons :global(button) { min-height: 2.1rem; font-size: 0.875rem }

  /* There's room for an answer, so that it doesn't move the pyramid when it comes. */
  .asked { gap: 0.1rem 0.4rem; grid-template: 1fr auto / minmax(0, 1fr) auto; min-height: 7rem }
  .asked .buttons { grid-area: 1 / 2 / 3 }

  /* Lift them takes the place of Hint, which is no use at a dead end. */
  .asked button:disabled { display: none }
}

@variant short-phone {
  .advice { column-gap: 0.3rem; min-height: 5rem; padding: 0.15rem 0.4rem; border-width: 3px }
  .asked { min-height: 6rem }
  h3 { gap: 0.3rem; margin-bottom: 0.1rem; font-size: 0.95rem }
  p { font-size: 0.75rem; line-height: 1.25 }
}
