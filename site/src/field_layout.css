h1 .badge { font-family: var(--font-sans); letter-spacing: normal; vertical-align: middle }

.field-nav {
  display: flex;
  gap: 2px;
  padding: 3px;
  border-radius: calc(var(--radius) + 3px);
  background: var(--secondary);
}
.field-nav a {
  flex: auto;
  padding: 0.4rem 0.8rem;
  border-radius: var(--radius);
  color: var(--muted-foreground);
  font-weight: 500;
  text-align: center;
  text-decoration: none;
  white-space: nowrap;
}
.field-nav a:hover { color: var(--foreground) }
.field-nav a[aria-current] {
  background: var(--card);
  color: var(--foreground);
  box-shadow: 0 1px 2px rgb(0 0 0 / 0.15);
}
@media (width < 40rem) {
  .field-nav { width: 100% }
  .field-nav a { padding-inline: 0.4rem }
}
@media print {
  .field-nav { display: none }
}
