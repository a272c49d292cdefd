.logo {
  display: inline-grid;
  flex: none;
  grid-template: 1fr 1fr / 1fr 1fr;
  gap: 2px;
  width: 1.5em;
  height: 1.5em;
}
.logo > * { border-radius: 12% }
.brand { font-family: var(--font-heading); font-size: 1.1rem }
.who { flex-wrap: nowrap; margin-inline-start: auto; color: inherit; text-decoration: none }
