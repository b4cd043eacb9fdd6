h3 { margin-bottom: 0.4rem; font-size: 1rem }
.choices { display: grid; grid-auto-columns: minmax(0, 1fr); grid-auto-flow: column; gap: 0.5rem }

.choices button {
  position: relative;
  flex-direction: column;
  justify-content: start;
  gap: 0.2rem;
  height: auto;
  padding: 0.5rem;
  white-space: normal;
}

.choices [aria-pressed="true"] { border-color: var(--berry); background: #ffe9f0; box-shadow: 0 0 0 1px var(--berry) }
.won { position: absolute; top: 0.2rem; right: 0.2rem; padding: 0 0.5rem; border-radius: 1rem; background: #ffd166 }

.plan { display: grid; grid-template-columns: repeat(11, 1fr); gap: 1px; width: 100% }
.plan i { aspect-ratio: 1; border-radius: 2px; background: #c4c6d4 }
.plan .stone-planter { background: #579a62 }
.plan .stone-drain { border-radius: 50%; background: #2e2c42 }
.plan .stone-cafe_table { border-radius: 50%; background: #d6455d }
