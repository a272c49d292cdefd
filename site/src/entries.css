li { align-items: start; gap: 0.6rem }
li > :global(form) { width: 100% }
p { margin: 0 }
.outcome { font-weight: 600 }
.struck-out p { text-decoration: line-through; color: var(--muted-foreground) }
.entry-actions { --gap: 0.75rem; font-size: 0.9em }
