section { display: grid; gap: 0.5rem }

/* The ledger reads as a sum: dropped = on the square + down the drains. */
.ledger { display: grid; grid-template-columns: repeat(3, 1fr); gap: 0; margin: 0; text-align: center }
.ledger div { position: relative; display: flex; flex-direction: column-reverse }
.ledger dd { margin: 0; font-size: 1.35rem; font-weight: 700; line-height: 1.2 }
.ledger dt { color: var(--muted-foreground); font-size: 0.8rem }
.ledger div::before { position: absolute; top: 0.1rem; left: -0.35rem }
.ledger div:nth-child(2)::before { content: "=" }
.ledger div:nth-child(3)::before { content: "+" }
