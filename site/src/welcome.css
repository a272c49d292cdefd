.welcome {
  display: grid;
  grid-template-columns: repeat(auto-fit, minmax(min(20rem, 100%), 1fr));
  gap: 2rem 4rem;
  align-content: center;
  align-items: center;
  max-width: 62rem;
  min-height: 100dvh;
  margin-inline: auto;
  padding: 2rem 1.25rem;
}
.welcome :global(.logo) { font-size: 3rem }
h1 { font-size: clamp(2rem, 5vw, 2.75rem); line-height: 1.1 }
h1 + p { font-size: 1.15rem }
ol { display: grid; gap: 0.5rem; color: var(--muted-foreground) }
