.reminders { flex-wrap: wrap; column-gap: 1.25rem }

.field-cards {
  display: grid;
  grid-template-columns: repeat(auto-fill, minmax(min(19rem, 100%), 1fr));
  gap: 1.25rem;
  padding: 0;
  list-style: none;
}
.field-cards > li { margin: 0 }
.field-card {
  --thumbnail-height: 12rem;
  display: grid;
  gap: 0.15rem;
  align-content: start;
  height: 100%;
  color: inherit;
  text-decoration: none;
}
.field-card:hover { border-color: var(--primary) }
.field-card h2 { margin: 0; font: 700 1.3rem var(--font-heading); overflow-wrap: anywhere }
.picture { display: grid; place-items: center; height: var(--thumbnail-height); margin-bottom: 0.75rem }
