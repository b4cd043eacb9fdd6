.stage { position: relative; align-self: start; container-type: inline-size }

canvas {
  display: block;
  width: 100%;
  cursor: pointer;
  touch-action: none;
  aspect-ratio: var(--picture-ratio);
  border-radius: 18px;
  box-shadow: 0 8px 28px #4a234433;
}

.banner {
  position: absolute;
  top: 3%;
  left: 50%;
  margin: 0;
  padding: 0.25em 1em;
  border: 0.12em solid white;
  border-radius: 2em;
  background: var(--berry);
  box-shadow: 0 8px 24px #2a1b3a66;
  color: white;
  font: italic 700 4.2cqw var(--font-heading);
  white-space: nowrap;
  translate: -50%;
  rotate: -2deg;
}

.banner.sweeper { background: var(--mint) }

@media (prefers-reduced-motion: no-preference) {
  .banner { animation: pop 0.5s cubic-bezier(0.3, 1.6, 0.6, 1) }
}

@keyframes pop { from { opacity: 0; scale: 0.5 } }
