.tools {
  grid-area: tools;
  display: grid;
  align-content: center;
  justify-items: center;
  gap: 0.6rem;
  padding: 0 1rem 1.25rem;
}

p {
  margin: 0;
  font: italic 1.2rem/1.25 var(--font-heading);
  text-align: center;
}

.buttons, .group, .history {
  display: flex;
  gap: 0.3rem;
}

.buttons { gap: 1rem }

.buttons button {
  min-height: 2.75rem;
  padding-inline: 0.9rem;
  font-size: 0.95rem;
}

.history button { flex: 1 }
