/* The map fits the window, unless that would make its squares too small to press. */
.map {
  --across: calc(var(--columns) + 0.5);
  --down: calc(var(--rows) + 0.5);
  --best-side: clamp(2rem, max(100dvh - 20rem, 26rem) / var(--down), 6rem);
  width: min(100%, var(--across) * var(--best-side));
  margin-inline: auto;
  container-type: inline-size;
}

/* The zoom buttons go under the map, where they can't cover a square. */
.frame { padding-bottom: 3rem }
.tiles {
  --side: calc(100cqi / var(--across));
  box-sizing: border-box;
  width: 100cqi;
  display: grid;
  grid-template-columns: 0.5fr repeat(var(--columns), minmax(0, 1fr));
  gap: clamp(1px, var(--side) * 0.045, 3px);
  padding: 0 3px 3px 0;
}
.axis {
  place-self: center;
  font-size: min(0.8rem, var(--side) * 0.42);
  color: var(--muted-foreground);
}
.tile {
  position: relative;
  display: grid;
  place-items: center;
  aspect-ratio: 1;
  min-width: 0;
  min-height: 0;
  padding: 0;
  border-radius: 8%;
  font-size: min(var(--side) * 0.45, var(--side) * 0.2 + 0.55rem);
  line-height: 1;
}
@media print { .frame :global(button:not(.tile)) { display: none } }
.tile:hover { filter: brightness(1.06) }
.tile[data-pressed] { opacity: 0.5 }
.tile[aria-current] { outline: 3px solid var(--foreground); outline-offset: 0; z-index: 1 }
.tile:focus-visible { outline: 3px solid var(--ring); outline-offset: 0; z-index: 2 }
.tile.mine { box-shadow: inset 0 0 0 calc(var(--side) * 0.07) var(--mine) }
.tile.run-out { box-shadow: none }
.tile.run-out::after {
  content: "";
  position: absolute;
  inset: 0;
  border: max(1.5px, var(--side) * 0.07) dashed var(--run-out);
  border-radius: inherit;
}

/* Zooming in takes the letters and numbers out of view, so each square then shows its own name. */
.zoomed .tile::before {
  content: attr(data-name);
  position: absolute;
  inset: 5% auto auto 7%;
  font-size: calc(var(--side) * 0.24);
  opacity: 0.75;
}

.holder, .clock { position: absolute; inset: 18%; display: grid }
b + :is(.holder, .clock) { inset: 52% 3% 3% 52% }
.holder :global(*) {
  width: 100%;
  height: 100%;
  min-width: 0;
  font-size: calc(var(--side) * 0.26);
  box-shadow: 0 0 0 1.5px var(--foreground);
}
b + .holder :global(*) { font-size: calc(var(--side) * 0.19) }
.clock {
  border-radius: 50%;
  background: var(--run-out);
  color: var(--background);
  box-shadow: 0 0 0 1px var(--background);
  print-color-adjust: exact;
}
.clock :global(svg) { position: absolute; inset: 15%; width: 70%; height: 70% }
