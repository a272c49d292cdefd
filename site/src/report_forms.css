.choices { display: grid; grid-template-columns: 1fr 1fr; gap: 0.5rem }
.choices > label {
  margin: 0;
  padding: 0.6rem 0.75rem;
  border: 1px solid var(--input);
  border-radius: var(--radius);
}
.choices > label:has(:checked) { border-color: var(--primary); background: var(--selected) }
