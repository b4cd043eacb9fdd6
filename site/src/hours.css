.day { display: grid; grid-template-columns: 8.5rem minmax(0, 1fr); align-items: center; gap: 0.3rem }
h2 { display: grid; margin: 0; font-size: 1rem }
h2 small { font: 0.8rem var(--font-sans) }

/* The hours are tabs, which look like a row of scoops. */
.day :global([role="tablist"]) { display: grid; grid-template-columns: repeat(8, minmax(0, 1fr)); gap: 0; overflow: visible; border: 0; box-shadow: none }
.day :global([role="tab"]) { flex-direction: column; gap: 0.1rem; height: auto; margin: 0; padding: 0.2rem; border: 2px solid transparent; border-radius: 12px; box-shadow: none; color: var(--ink) }
.day :global([aria-selected="true"]) { border-color: var(--ink); background: white }

b { display: grid; place-items: center; width: 100%; height: 1.9rem; border-radius: 1.2rem 1.2rem 0.4rem 0.4rem; box-shadow: inset 0 0 0 1px #3f243826 }
.past { filter: saturate(0.35) }
b + small { padding: 0 0.25rem; border-radius: 0.6rem; font-size: 0.8rem; line-height: 1.3; white-space: nowrap }
.now { background: var(--ink); color: white }

@media (width < 56rem), (height < 32.5rem) {
  .day { grid-template-columns: minmax(0, 1fr) }
  h2 { display: flex; align-items: baseline; justify-content: space-between }
}

/* On a small screen that's held sideways, style.css puts the row in a narrow column. */
@media (orientation: landscape) and ((width < 56rem) or (height < 32.5rem)) {
  .day { container-type: inline-size }

  @container (width < 23rem) {
    .day :global([role="tablist"]) { grid-template-columns: repeat(4, minmax(0, 1fr)) }
  }
}
