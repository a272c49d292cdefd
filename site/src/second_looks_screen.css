.square-link {
  --gap: 0.75rem;
  flex-wrap: nowrap;
  padding-block: 0.25rem;
  color: inherit;
  text-decoration: none;
}
.square-link:hover b { text-decoration: underline }
.surroundings {
  display: inline-grid;
  flex: none;
  grid-template: repeat(3, 0.85rem) / repeat(3, 0.85rem);
  gap: 1px;
}
.surroundings > :nth-child(5) { outline: 1.5px solid var(--foreground); z-index: 0 }
