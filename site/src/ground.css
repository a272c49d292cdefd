/* Whoever draws a thumbnail sets --thumbnail-height, which is the most that it may take. */
.thumbnail {
  display: grid;
  grid-template: repeat(var(--rows), 1fr) / repeat(var(--columns), 1fr);
  gap: 1px;
  width: min(100%, var(--thumbnail-height) * var(--columns) / var(--rows));
  aspect-ratio: var(--columns) / var(--rows);
}

.legend {
  display: grid;
  grid-template-columns: repeat(auto-fit, minmax(9.5rem, 1fr));
  gap: 0.75rem 1rem;
}
.legend > div {
  display: flex;
  flex-wrap: wrap;
  align-content: start;
  align-items: baseline;
  gap: 0.2rem 0.4rem;
}
dt { font-weight: 600; color: var(--foreground) }
dd { margin: 0 }
.tally { order: -1; font: 700 1.4rem/1 var(--font-heading) }
.samples { display: grid; gap: 0.2rem; width: 100%; font-size: 0.8rem; color: var(--muted-foreground) }
.samples > span { display: flex; align-items: center }
.samples i { flex: none; width: 1rem; height: 1rem; border-radius: 2px }
.samples i:last-of-type { margin-inline-end: 0.35rem }
