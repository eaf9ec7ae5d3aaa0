@import "stet/look";

/* This is only here so that the layouts can have names. The build turns each @variant, in any
   stylesheet, into its plain @media. */
@import "tailwindcss/utilities" layer(utilities);

@palette { color: #f7921e; gray: warm }

/* There's no room for the full column at the side, as on a tablet or any phone. The crate and the
   board go under the pyramid. The layouts below all build on this one. */
@custom-variant small-window {
  @media (max-width: 58rem), (max-height: 34rem) { @slot; }
}

/* The shelf of displays needs a row of its own, under the title. */
@custom-variant narrow-window {
  @media (max-width: 44rem) { @slot; }
}

/* On a phone that's on its side, the pyramid has the full height, and all the rest is beside it. */
@custom-variant sideways-phone {
  @media (min-width: 34rem) and (max-height: 34rem) { @slot; }
}

/* On a short phone that's upright, the pyramid has what height the rest can spare. */
@custom-variant short-upright-phone {
  @media (width < 34rem) and (max-height: 47rem) { @slot; }
}

/* Either of the last two. Neither has room for the title or the awning. */
@custom-variant short-phone {
  @media (min-width: 34rem) and (max-height: 34rem), (width < 34rem) and (max-height: 47rem) { @slot; }
}

:root {
  --font-heading:
    "Iowan Old Style", "Palatino Linotype", Palatino, Georgia, "Liberation Serif", serif;
  --radius: 10px;
  --wall: #12291f;
  --panel: #0d1f18;
  --slate: #1b2020;
  --wood: #8f6233;
  --chalk: #f6efdc;
  --faint-chalk: #b4c4b3;
  --line: rgb(246 239 220 / 0.16);
  --peel: #f9a03a;
  background: var(--wall);
}

.shop {
  display: grid;
  grid-template:
    "header header" auto "stage side" minmax(0, 1fr) "tools side" auto / minmax(0, 1fr) 21rem;
  height: 100dvh;
  min-height: 34rem;
  background: radial-gradient(ellipse 55% 65% at 37% 52%, #27503c, var(--wall));
  color: var(--chalk);
}

.shop > header {
  grid-area: header;
  position: relative;
  z-index: 1;
  display: flex;
  align-items: center;
  gap: 0.5rem;
  padding: 0.5rem 1.25rem;
  min-height: 3.75rem;
  background: var(--panel);
}

/* The awning is a row of stripes, masked so that each ends in a scallop. */
.shop > header::after {
  content: "";
  position: absolute;
  inset: 100% 0 auto;
  height: 28px;
  background:
    linear-gradient(rgb(0 0 0 / 0.4), transparent 60%),
    repeating-linear-gradient(90deg, #e9731c 0 48px, #f8ecd2 48px 96px);
  mask: radial-gradient(24px 18px at 50% 10px, #000 96%, transparent) 0 0 / 48px 100%,
    linear-gradient(#000 10px, transparent 0);
  pointer-events: none;
}

h1 {
  margin: 0 auto 0 0;
  font: 700 1.65rem/1.1 var(--font-heading);
  letter-spacing: 0;
}

h1 em { color: var(--peel) }

:where(.shop) button:not(.primary) {
  border-color: var(--line);
  background: rgb(246 239 220 / 0.07);
  color: var(--chalk);
}

:where(.shop) button:not(.primary):enabled:hover { background: rgb(246 239 220 / 0.16) }

aside {
  grid-area: side;
  display: flex;
  flex-direction: column;
  gap: 0.8rem;
  min-height: 0;
  padding: 2.75rem 1.25rem 1rem 0.25rem;
}

h2 {
  margin: 0;
  font: 700 1.5rem/1.15 var(--font-heading);
}

aside p { margin: 0; color: var(--faint-chalk) }

dialog.confirm { border: 4px solid var(--wood); background: var(--slate); color: var(--chalk) }
dialog.confirm p { margin-top: 0.5rem; color: var(--faint-chalk) }
dialog.confirm button { min-height: 2.75rem }
dialog.confirm button.danger { color: #ff9d8f }

@variant small-window {
  .shop {
    grid-template:
      "header" auto "stage" minmax(18.5rem, 1fr) "tools" auto "side" auto / minmax(0, 1fr);
    height: auto;
    min-height: 100dvh;
    background: radial-gradient(ellipse 85% 35% at 50% 38%, #27503c, var(--wall));
  }

  aside { gap: 0.5rem; padding: 0 0.6rem 0.6rem }
  aside hgroup { display: none }
}

@variant narrow-window {
  .shop > header { flex-wrap: wrap; gap: 0.2rem; padding: 0.35rem 0.6rem }
  h1 { font-size: min(1.25rem, 4.9vw) }
}

@variant sideways-phone {
  .shop {
    grid-template:
      "stage header" auto "stage tools" auto "stage side" minmax(0, 1fr)
      / minmax(0, 1fr) clamp(19rem, 40vw, 24rem);
    height: 100dvh;
    min-height: 20rem;
    background: radial-gradient(ellipse 40% 75% at 29% 52%, #27503c, var(--wall));
  }

  .shop > header { border-bottom-left-radius: var(--radius) }
  aside { gap: 0.25rem; padding: 0 0.4rem 0.3rem 0 }
}

@variant short-upright-phone {
  .shop { grid-template-rows: auto minmax(15rem, 1fr) auto auto }
  aside { gap: 0.25rem; padding: 0 0.4rem 0.3rem }
}

@variant short-phone {
  .shop > header {
    flex-wrap: nowrap;
    gap: 0.2rem;
    min-height: 0;
    padding: 0.15rem 0.4rem 0.15rem 0.15rem;
  }

  .shop > header::after { display: none }

  /* The title is still there for a screen reader. */
  h1 { position: absolute; width: 1px; height: 1px; overflow: hidden; clip-path: inset(50%) }
}
