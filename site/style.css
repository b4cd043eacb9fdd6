@import "stet/look";

@palette { color: #c22e62; gray: warm }

:root {
  --radius: 12px;
  --font-heading: Georgia, "Noto Serif", "DejaVu Serif", serif;
  --ink: #3f2438;
  --berry: #c22e62;
  --mint: #0b7568;
}

html { background: #fff5e8 }

/* The picture is as large as the window's height allows, with the controls beside it. */
main {
  display: grid;
  grid-template-columns: minmax(0, max(30rem, calc((100dvh - 2rem) * 960 / 830))) 23rem;
  grid-template-rows: auto 1fr;
  gap: 0.6rem 1.5rem;
  justify-content: center;
  padding: 1rem;
  background: none;
  color: var(--ink);
}

main > header { grid-column: 2 }

h1 { margin: 0; color: var(--berry); font-size: 1.7rem; font-style: italic }

aside { display: flex; flex-direction: column; gap: 0.8rem }

canvas {
  grid-area: 1 / 1 / 3;
  width: 100%;
  cursor: pointer;
  touch-action: none;
  aspect-ratio: 960 / 830;
  border-radius: 18px;
  box-shadow: 0 8px 28px #4a234433;
}

@media (width < 56rem) {
  main { grid-template-columns: minmax(0, 40rem); padding: 0.5rem }
  main > header, canvas { grid-area: auto }
  h1 { font-size: 1.35rem }
}
