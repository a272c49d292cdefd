@import "stet/look";

/* What several screens share. A screen's own styles are in a sheet beside its file. */

/* The page's colors are worked out from that of a fired pot. */
@palette { color: #a8481f; gray: warm }

:root {
  --font-heading: "Iowan Old Style", "Palatino Linotype", Palatino, Charter, Georgia, serif;
  --font-size: 0.9375rem;
  --soil: light-dark(#e4d8c3, #3a3127);
  --furrow: light-dark(#d9cbb2, #43392d);
  --doubt: light-dark(#f6d77c, #7a5f17);
  --doubt-line: light-dark(#e2b23f, #a17f22);
  --cleared: light-dark(#c5dcdc, #2e4c50);
  --unsorted: light-dark(#e6dff2, #3d3552);
  --unsorted-dot: light-dark(#6b559c, #b9a8e0);
  --mine: light-dark(#1d4ed8, #93b4ff);
  --run-out: light-dark(#b0123c, #ff9db4);
}

/* The kinds of square differ by more than color, for bright sun and for color blindness. */
.ground {
  --hatching: repeating-linear-gradient(135deg, var(--doubt) 0 5px, var(--doubt-line) 5px 7px);
  print-color-adjust: exact;
  color: var(--foreground);
}
.ground.furrowed { background: repeating-linear-gradient(var(--soil) 0 4px, var(--furrow) 4px 6px) }
.ground.hatched { background: var(--hatching) }
.ground.half-cleared {
  background: linear-gradient(135deg, var(--cleared) 50%, transparent 50%), var(--hatching);
}
.ground.dotted {
  background: radial-gradient(var(--unsorted-dot) 1.5px, var(--unsorted) 2px) center / 7px 7px;
}
.ground.cleared { background: var(--cleared) }
.ground.finds-1 { background: light-dark(#eba583, #7d3517); color: light-dark(#3a1405, white) }
.ground.finds-2 { background: light-dark(#dd7d4e, #b04a1d); color: light-dark(#2b0e02, white) }
.ground.finds-3 { background: light-dark(#b04a1d, #e8804a); color: light-dark(white, #2b0e02) }
.ground.finds-4 { background: light-dark(#7d2a0b, #ffb38a); color: light-dark(white, #2b0e02) }
.ground.left-out { background: none; box-shadow: inset 0 0 0 1px var(--border) }

.swatch {
  display: grid;
  flex: none;
  place-items: center;
  width: 2.6rem;
  height: 2.6rem;
  border-radius: 6px;
  font-size: 0.85rem;
}

.map-and-panel { display: grid; gap: 1.5rem 2rem; align-items: start }
.map-and-panel > * { min-width: 0 }
.map-and-panel .card { --gap: 0.75rem }
@media (width >= 56rem) {
  .map-and-panel { grid-template-columns: 1fr 23rem }
  .map-and-panel > aside { position: sticky; top: 4.5rem }
}

/* This leaves room to scroll the map out from under a square's panel. */
@media screen and (width < 56rem) {
  .map-and-panel:has(.square-panel) { padding-bottom: 40dvh }
}

@media print {
  .on-screen { display: none }
}

.aside-note {
  display: flex;
  align-items: center;
  gap: 0.6rem;
  padding: 0.6rem 0.75rem;
  border-radius: var(--radius);
  background: var(--secondary);
}
.aside-note > p { flex: 1; margin: 0 }
.aside-note > button { flex: none }
.aside-note.mine { background: color-mix(in srgb, var(--mine) 12%, transparent) }

/* Whatever people type may be one long word. */
.typed { white-space: pre-line; overflow-wrap: anywhere }
h1 { overflow-wrap: anywhere }

.next-walker { margin-inline-start: auto }

.sign-in { width: 100%; max-width: 24rem; margin-inline: auto }
.signed-out { visibility: hidden }
.sign-in-again { width: 26rem; border: 0; background: none; box-shadow: none }
.sign-in-again[open] { display: grid; gap: 1rem }
.sign-in-again > .row { order: -1 }
.sign-in-again::backdrop { background: var(--background) }
fieldset[name=code] { display: contents }
