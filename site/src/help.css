.help { width: min(40rem, 100vw - 2rem); max-width: none }
h2 { outline: none }
h3 { font-size: 1rem }
