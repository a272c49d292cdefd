.offers:empty { display: none }
.dotted > b { padding: 0 0.15em; background: var(--unsorted) }
