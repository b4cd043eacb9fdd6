@import "stet/look";

@palette { color: #c22e62; gray: warm }

:root {
  --radius: 12px;
  --font-heading: Georgia, "Noto Serif", "DejaVu Serif", serif;
  --ink: #3f2438;
  --berry: #c22e62;
  --mint: #0b7568;
}

html { background: #fff5e8 }

/* The picture is as large as the window's height allows, with the hours under it and the controls
   beside it. app.stet sets --picture-ratio, from the size in picture/layout.stet. */
main {
  display: grid;
  grid-template-columns: minmax(0, max(30rem, calc((100dvh - 6.5rem) * var(--picture-ratio)))) clamp(23rem, 32vw, 26rem);
  grid-template-rows: auto 1fr;
  gap: 0.6rem 1.5rem;
  justify-content: center;
  padding: 1rem;
  background: none;
  color: var(--ink);
}

main > header { display: flex; flex-wrap: wrap; grid-column: 2; align-items: center; gap: 0.3rem }
.afternoon { display: grid; grid-area: 1 / 1 / 3; align-content: start; gap: 0.6rem }
.afternoon [role="tabpanel"] { padding: 0 }

h1 { width: 100%; margin: 0; color: var(--berry); font-size: 1.7rem; font-style: italic }
h1 + p { width: 100%; margin: -0.3rem 0 0.1rem }

aside { display: flex; flex-direction: column; align-self: start; gap: 0.8rem }

@media (width < 56rem) {
  main { grid-template-columns: minmax(0, 40rem); padding: 0.5rem }
  main > header, .afternoon { grid-area: auto }
  h1 { font-size: 1.35rem }
}

/* A swipe on the picture is a move. So on a small screen that's held sideways, the picture stays put
   at the left, and everything else scrolls beside it. */
@media (orientation: landscape) and ((width < 56rem) or (height < 32.5rem)) {
  main {
    grid-template-columns: minmax(0, calc((100svh - 1rem) * var(--picture-ratio))) minmax(clamp(15rem, 36vw, 23rem), 1fr);
    grid-template-rows: auto auto 1fr;
    column-gap: 0.5rem;
    max-width: 64rem;
    margin-inline: auto;
    padding: 0.5rem;
  }

  main > header { grid-column: 2 }
  h1 { font-size: 1.2rem }
  .afternoon { display: contents }
  .afternoon [role="tabpanel"] { position: sticky; top: 0.5rem; grid-area: 1 / 1 / 4; align-self: start }
}
