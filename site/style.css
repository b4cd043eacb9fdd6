@import "stet/look";

@palette { color: #c22e62; gray: warm }

:root {
  --radius: 12px;
  --font-heading: Georgia, "Noto Serif", "DejaVu Serif", serif;
  --ink: #3f2438;
  --berry: #c22e62;
  --mint: #0b7568;
}

html { background: #fff5e8 }

/* The picture is as large as the window's height allows, with the hours under it and the controls
   beside it. */
main {
  display: grid;
  grid-template-columns: minmax(0, max(30rem, calc((100dvh - 6.5rem) * 960 / 830))) clamp(23rem, 32vw, 26rem);
  grid-template-rows: auto 1fr;
  gap: 0.6rem 1.5rem;
  justify-content: center;
  padding: 1rem;
  background: none;
  color: var(--ink);
}

main > header { display: flex; flex-wrap: wrap; grid-column: 2; align-items: center; gap: 0.3rem }
.afternoon { display: grid; grid-area: 1 / 1 / 3; align-content: start; gap: 0.6rem }
.afternoon [role="tabpanel"] { padding: 0 }

/* The hours are tabs, which look like a row of scoops. */
.day [role="tablist"] { display: grid; grid-template-columns: repeat(8, minmax(0, 1fr)); gap: 0; overflow: visible; border: 0; box-shadow: none }
.day [role="tab"] { flex-direction: column; gap: 0.1rem; height: auto; margin: 0; padding: 0.2rem; border: 2px solid transparent; border-radius: 12px; box-shadow: none; color: var(--ink) }
.day [aria-selected="true"] { border-color: var(--ink); background: white }

h1 { width: 100%; margin: 0; color: var(--berry); font-size: 1.7rem; font-style: italic }
h1 + p { width: 100%; margin: -0.3rem 0 0.1rem }

aside { display: flex; flex-direction: column; gap: 0.8rem }

@media (width < 56rem) {
  main { grid-template-columns: minmax(0, 40rem); padding: 0.5rem }
  main > header, .afternoon { grid-area: auto }
  h1 { font-size: 1.35rem }
}
