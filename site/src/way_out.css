p .spinner { margin-right: 0.4rem; vertical-align: -0.15em }

button[aria-pressed="true"] { border-color: var(--peel); color: var(--peel) }

.pins {
  display: flex;
  flex-wrap: wrap;
  gap: 0.25rem;
  margin: 0;
  padding: 0;
  list-style: none;
}

li { flex: none; margin: 0 }
.pins button { gap: 0.25rem; min-height: 2rem; padding: 0 0.55rem; border-radius: 1rem; font-size: 0.78rem }
.pins button.pinned { border-color: var(--chalk); font-weight: 700 }
