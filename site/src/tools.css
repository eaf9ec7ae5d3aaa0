.tools {
  grid-area: tools;
  display: grid;
  align-content: center;
  justify-items: center;
  gap: 0.6rem;
  padding: 0 1rem 1.25rem;
}

p {
  margin: 0;
  font: italic 1.2rem/1.25 var(--font-heading);
  text-align: center;
}

.buttons, .group, .history {
  display: flex;
  gap: 0.3rem;
}

.buttons { gap: 1rem }

.buttons button {
  min-height: 2.75rem;
  padding-inline: 0.9rem;
  font-size: 0.95rem;
}

kbd {
  min-width: 0;
  padding: 0;
  border: none;
  background: none;
  box-shadow: none;
  color: inherit;
  font-size: 0.7rem;
  opacity: 0.65;
}

/* There's no room for the keys' letters, or no keyboard. */
@media (max-width: 68rem), (hover: none) and (pointer: coarse) {
  kbd { display: none }
}

.history button { flex: 1 }

@variant small-window {
  .tools { gap: 0.3rem; padding: 0 0.6rem 0.6rem }

  /* There's room for two lines, so that a longer sentence doesn't move the pyramid. */
  p { display: grid; align-content: center; min-height: 2.5em; font-size: 1rem }

  .buttons { gap: 0.3rem; width: 100%; max-width: 34rem }
  .group { display: contents }

  .buttons button {
    flex: 1;
    flex-direction: column;
    gap: 0.1rem;
    min-width: 0;
    padding: 0.35rem 0;
    font-size: 0.75rem;
  }
}

@variant short-phone {
  .tools { gap: 0.15rem; padding: 0.15rem 0.4rem 0.25rem 0 }
  p { font-size: 0.85rem }
  .buttons { gap: 0.15rem }
  .buttons button { padding: 0; font-size: 0.7rem }
}

@variant short-upright-phone {
  .tools { padding-left: 0.4rem }
}
