li { align-items: start; gap: 0.6rem }
li > :global(form) { width: 100% }
p { margin: 0 }
.outcome { font-weight: 600 }
.sorted:not(:empty) { margin-top: 0.25rem }
.struck-out p, .struck-out .sorted > :global(.breakdown) { text-decoration: line-through; color: var(--muted-foreground) }
.entry-actions { --gap: 0.75rem; font-size: 0.9em }
.history { margin-top: 0.25rem; font-size: 0.9em }
.history ol { margin: 0.25rem 0; padding-inline-start: 1.75em }
.history small { color: var(--muted-foreground) }
