.notices {
  position: absolute;
  z-index: 1;
  inset: -1.25rem 0.2rem auto;
  display: grid;
  justify-items: center;
  pointer-events: none;
}

p {
  display: flex;
  align-items: center;
  gap: 0.6rem;
  margin: 0 0 0.15rem;
  padding: 0.2rem 0.2rem 0.2rem 0.7rem;
  border: 1px solid var(--peel);
  border-radius: var(--radius);
  background: var(--slate);
  color: var(--chalk);
  line-height: 1.2;
  pointer-events: auto;
}

p :global(button) { flex: none }

@variant small-window {
  p { gap: 0.3rem; padding: 0 0 0 0.4rem; font-size: 0.75rem }
  p :global(button) { min-height: 2rem; padding-inline: 0.5rem; font-size: 0.8rem }
}

/* There's no awning for them to lie over. */
@variant short-phone {
  .notices { top: 0.1rem }
}
