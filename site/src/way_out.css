p { line-height: 1.35 }
p .spinner { margin-right: 0.4rem; vertical-align: -0.15em }

button.ask[aria-pressed="true"] { border-color: var(--peel); color: var(--peel) }

.pins {
  display: flex;
  flex-wrap: wrap;
  gap: 0.25rem;
  margin: 0;
  padding: 0;
  list-style: none;
}

li { flex: none; margin: 0 }

.pins button {
  gap: 0.25rem;
  min-height: 2rem;
  padding: 0 0.55rem;
  border-radius: 1rem;
  font-size: 0.78rem;
}

.pins button.pinned { border-color: var(--chalk); font-weight: 700 }

@variant small-window {
  p { font-size: 0.8rem }

  /* Way out stays at the foot of the column, so that a second tap can't land on Lift them. */
  .ask { order: 1 }

  /* The row fades at its end, which shows that it scrolls. */
  .pins {
    flex-wrap: nowrap;
    min-height: 2rem;
    padding-right: 1.25rem;
    overflow-x: auto;
    scrollbar-width: thin;
    mask: linear-gradient(to left, transparent, #000 1.25rem);
  }

  .pins button { outline-offset: -2px }
}

@variant short-phone {
  p { font-size: 0.75rem; line-height: 1.25 }
}
