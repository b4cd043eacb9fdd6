section { display: grid; gap: 0.4rem }
h2 { display: flex; align-items: baseline; justify-content: space-between; margin: 0; font-size: 1rem }
h2 small { font: 0.8rem var(--font-sans) }

ol { display: grid; grid-template-columns: repeat(8, 1fr); gap: 0.4rem; margin: 0; padding: 0; list-style: none }
li { margin: 0 }
.tables li small { display: block; height: 1.1rem; color: #8f1515; font-size: 0.8rem; text-align: center; white-space: nowrap }
.tables b { display: grid; place-items: center; height: 1.9rem; border: 2px solid var(--mint); border-radius: 50%; background: white }
.tables .threatened { border: 2px dashed #dc2626; background: #ffe6e6; color: #8f1515 }
.tables .spoiled { border: 0; background: #7d5a74; color: #f3e4ec; text-decoration: line-through }

/* The ledger reads as a sum: dropped = on the square + down the drains. */
.ledger { display: grid; grid-template-columns: repeat(3, 1fr); gap: 0; margin: 0; text-align: center }
.ledger div { position: relative; display: flex; flex-direction: column-reverse }
.ledger dd { margin: 0; font-size: 1.35rem; font-weight: 700; line-height: 1.2 }
.ledger dt { color: var(--muted-foreground); font-size: 0.8rem }
.ledger div::before { position: absolute; top: 0.1rem; left: -0.35rem }
.ledger div:nth-child(2)::before { content: "=" }
.ledger div:nth-child(3)::before { content: "+" }
