.offers:empty { display: none }
.dotted > b { padding: 0 0.15em; background: var(--unsorted) }

/* Otherwise a badge could be read as the next square's. */
.whole-line { flex-basis: 100% }
