.turn { display: grid; gap: 0.45rem; padding: 0.8rem; border-radius: 16px; background: white; box-shadow: 0 2px 10px #4a23441c }
h2 { margin: 0; font-size: 1.15rem }
p { margin: 0 }

/* These keep their heights from turn to turn, so that the button stays under the pointer. */
.forecast { display: grid; align-content: center; min-height: 4.6rem; padding: 0.3rem 0.7rem; border-radius: 10px; background: #e6f6f0 }
.controls { width: 100%; height: 2rem; margin: 0 }

/* The ending has to stay short. See accident 4 in stray_press.stet. */
.epilogue { min-height: 0 }

.spoils { background: #ffe6e6; color: #8f1515 }
.cart { display: flex; align-items: center; justify-content: space-between; line-height: 1.1 }
.go { min-height: 2.6rem; font-size: 1rem; font-weight: 700 }
.cost { height: auto; min-height: 2rem; font-size: 0.8rem; line-height: 1rem }
.ways { display: grid; grid-auto-columns: 1fr; grid-auto-flow: column; gap: 0.45rem }
.ways .go { height: auto; padding-inline: 0.4rem; line-height: 1.1; white-space: normal }
h2 small { font: 0.8rem var(--font-sans) }
