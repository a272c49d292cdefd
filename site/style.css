@import "stet/look";

/* The page's colors are worked out from that of a fired pot. */
@palette { color: #a8481f; gray: warm }

:root {
  --font-heading: "Iowan Old Style", "Palatino Linotype", Palatino, Charter, Georgia, serif;
  --font-size: 0.9375rem;
  --soil: light-dark(#e4d8c3, #3a3127);
  --furrow: light-dark(#d9cbb2, #43392d);
  --doubt: light-dark(#f6d77c, #7a5f17);
  --doubt-line: light-dark(#e2b23f, #a17f22);
  --cleared: light-dark(#c5dcdc, #2e4c50);
  --mine: light-dark(#1d4ed8, #93b4ff);
}

/* Each kind of square has a texture as well as a color, for bright sun and for color blindness. */
.ground {
  --hatching: repeating-linear-gradient(135deg, var(--doubt) 0 5px, var(--doubt-line) 5px 7px);
  print-color-adjust: exact;
  color: var(--foreground);
}
.ground.furrowed { background: repeating-linear-gradient(var(--soil) 0 4px, var(--furrow) 4px 6px) }
.ground.hatched { background: var(--hatching) }
.ground.half-cleared {
  background: linear-gradient(135deg, var(--cleared) 50%, transparent 50%), var(--hatching);
}
.ground.cleared { background: var(--cleared) }
.ground.finds-1 { background: #eba583; color: #3a1405 }
.ground.finds-2 { background: #dd7d4e; color: #2b0e02 }
.ground.finds-3 { background: #b04a1d; color: white }
.ground.finds-4 { background: #7d2a0b; color: white }
.ground.left-out { background: none; box-shadow: inset 0 0 0 1px var(--border) }

.thumbnail {
  display: grid;
  grid-template: repeat(var(--rows), 1fr) / repeat(var(--columns), 1fr);
  gap: 1px;
  width: min(100%, var(--thumbnail-height) * var(--columns) / var(--rows));
  aspect-ratio: var(--columns) / var(--rows);
}
.field-cards { display: grid; grid-template-columns: repeat(auto-fill, minmax(min(19rem, 100%), 1fr)); gap: 1.25rem; padding: 0; list-style: none }
.field-cards > li { margin: 0 }
.field-card { --thumbnail-height: 12rem; display: grid; gap: 0.15rem; height: 100%; color: inherit; text-decoration: none }
.field-card:hover { border-color: var(--primary) }
.field-card h2 { margin: 0; font: 700 1.3rem var(--font-heading); overflow-wrap: anywhere }
.field-card .picture { display: grid; place-items: center; height: var(--thumbnail-height); margin-bottom: 0.75rem }
.aside-note.reminders { flex-wrap: wrap; column-gap: 1.25rem }
.preview { --thumbnail-height: 24rem; align-content: start; align-items: center; justify-items: center }
.grid-fields { display: grid; grid-template-columns: repeat(3, minmax(0, 1fr)); gap: 0.75rem }
h1 .badge { font-family: var(--font-sans); letter-spacing: normal; vertical-align: middle }

.legend { display: grid; grid-template-columns: repeat(auto-fit, minmax(9.5rem, 1fr)); gap: 0.75rem 1rem }
.legend > div { display: flex; flex-wrap: wrap; align-content: start; align-items: baseline; gap: 0.2rem 0.4rem }
.legend dt { font-weight: 600; color: var(--foreground) }
.legend dd { margin: 0 }
.legend .tally { order: -1; font: 700 1.4rem/1 var(--font-heading) }
.legend .samples { display: flex; flex-wrap: wrap; gap: 0.2rem 0.6rem; width: 100%; font-size: 0.8rem; color: var(--muted-foreground) }
.legend .samples > span { display: flex; align-items: center }
.legend i { width: 1rem; height: 1rem; border-radius: 2px }
.legend i:last-of-type { margin-inline-end: 0.35rem }

.field-nav { display: flex; gap: 2px; padding: 3px; border-radius: calc(var(--radius) + 3px); background: var(--secondary) }
.field-nav a { flex: auto; padding: 0.4rem 0.8rem; border-radius: var(--radius); color: var(--muted-foreground); font-weight: 500; text-align: center; text-decoration: none; white-space: nowrap }
.field-nav a:hover { color: var(--foreground) }
.field-nav a[aria-current] { background: var(--card); color: var(--foreground); box-shadow: 0 1px 2px rgb(0 0 0 / 0.15) }

.square-link { --gap: 0.75rem; flex-wrap: nowrap; padding-block: 0.25rem; color: inherit; text-decoration: none }
.square-link:hover b { text-decoration: underline }
.surroundings { display: inline-grid; flex: none; grid-template: repeat(3, 0.85rem) / repeat(3, 0.85rem); gap: 1px }
.surroundings > :nth-child(5) { outline: 1.5px solid var(--foreground); z-index: 0 }

.map-and-panel { display: grid; gap: 1.5rem 2rem; align-items: start }
.map-and-panel > * { min-width: 0 }
@media (min-width: 56rem) { .map-and-panel { grid-template-columns: 1fr 23rem } }
.map-and-panel .card { --gap: 0.75rem }

.square-heading { display: flex; align-items: center; gap: 0.75rem }
.square-heading > div { flex: 1 }
.square-heading h2 { margin: 0; font: 700 1.35rem/1.2 var(--font-heading) }
.square-heading p { margin: 0 }
.swatch { display: grid; place-items: center; flex: none; width: 2.75rem; height: 2.75rem; border-radius: 6px }
.aside-note { display: flex; align-items: center; gap: 0.6rem; padding: 0.6rem 0.75rem; border-radius: var(--radius); background: var(--secondary) }
.aside-note > p { flex: 1; margin: 0 }
.aside-note.mine { background: color-mix(in srgb, var(--mine) 12%, transparent) }
.choices { display: grid; grid-template-columns: 1fr 1fr; gap: 0.5rem }
.choices > label { margin: 0; padding: 0.6rem 0.75rem; border: 1px solid var(--input); border-radius: var(--radius) }
.choices > label:has(:checked) { border-color: var(--primary); background: var(--selected) }
.offers .swatch { width: 2.4rem; height: 2.4rem; font-size: 0.85rem }
.offers:empty { display: none }
.entries > li { align-items: start; gap: 0.6rem }
.entries p { margin: 0 }
.entries form { width: 100% }
.entry-actions { --gap: 0.75rem; font-size: 0.9em }
.outcome { font-weight: 600 }
.struck-out p { text-decoration: line-through; color: var(--muted-foreground) }

/* On a phone, the chosen square's panel rises over the page, and leaves the map in reach. */
@media screen and (width < 56rem) {
  .square-panel {
    position: fixed;
    inset: auto 0 0;
    z-index: 50;
    max-height: 62dvh;
    overflow-y: auto;
    border-radius: 1rem 1rem 0 0;
    box-shadow: 0 -4px 24px rgb(0 0 0 / 0.2);
  }
  .map-and-panel:has(.square-panel) { padding-bottom: 40dvh }
}

.typed { white-space: pre-line; overflow-wrap: anywhere }

.logo { display: inline-grid; flex: none; grid-template: 1fr 1fr / 1fr 1fr; gap: 2px; width: 1.5em; height: 1.5em }
.logo > * { border-radius: 12% }
.brand { font-family: var(--font-heading); font-size: 1.1rem }
.who { margin-inline-start: auto; color: inherit; text-decoration: none; flex-wrap: nowrap }

.welcome {
  display: grid;
  grid-template-columns: repeat(auto-fit, minmax(min(20rem, 100%), 1fr));
  gap: 2rem 4rem;
  align-content: center;
  align-items: center;
  max-width: 62rem;
  min-height: 100dvh;
  margin-inline: auto;
  padding: 2rem 1.25rem;
}
.welcome .logo { font-size: 3rem }
.welcome h1 { font-size: clamp(2rem, 5vw, 2.75rem); line-height: 1.1 }
.welcome h1 + p { font-size: 1.15rem }
.welcome ol { display: grid; gap: 0.5rem; color: var(--muted-foreground) }

.members > li, .newcomers > li { align-items: center; gap: 0.75rem }
.invitation { align-self: start }

.sign-in { width: 100%; max-width: 24rem; margin-inline: auto }
.signed-out { visibility: hidden }
.sign-in-again { width: 26rem; border: 0; background: none; box-shadow: none }
.sign-in-again[open] { display: grid; gap: 1rem }
.sign-in-again > .row { order: -1 }
.sign-in-again::backdrop { background: var(--background) }
fieldset[name=code] { display: contents }
