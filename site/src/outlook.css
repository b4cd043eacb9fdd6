section { display: grid; gap: 0.1rem }
h2 { display: flex; align-items: baseline; justify-content: space-between; margin: 0; font-size: 1rem }
h2 small { font: 0.8rem var(--font-sans) }
p { margin: 0 }

.prospect { color: var(--mint); font-weight: 700 }
.lost { color: var(--berry) }

/* This keeps its height from turn to turn, so that the hints stay under the pointer. */
.sharpest { display: flex; align-items: center; justify-content: space-between; gap: 0.4rem; min-height: 2.1rem; font-size: 0.8rem; line-height: 1.3 }
.small { flex: none }
