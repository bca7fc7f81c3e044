.welcome {
  display: grid;
  grid-template-columns: repeat(auto-fit, minmax(min(22rem, 100%), 1fr));
  gap: 2rem 4rem;
  place-content: center;
  align-items: center;
  max-width: 64rem;
  min-height: 100dvh;
  margin-inline: auto;
  padding: 1.5rem;
}

h1 { font-size: clamp(2rem, 5vw, 3.25rem); line-height: 1.1 }
.lead { color: var(--muted-foreground); font-size: 1.125rem }
.spellings { display: flex; gap: 0.75rem; margin-bottom: 1rem; font-size: clamp(1.25rem, 4vw, 2rem) }
.spelling { padding: 0.3em 0.6em; border: 1px solid var(--border); border-radius: var(--radius); background: var(--tile); rotate: -3deg }
.spelling:nth-child(2) { border-color: var(--primary); background: var(--primary); color: var(--primary-foreground); rotate: 2deg }
