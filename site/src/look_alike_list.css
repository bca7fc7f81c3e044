.look-alikes {
  display: grid;
  gap: 0.4rem;
  padding: 0.75rem 1rem;
  border: 1px solid color-mix(in oklab, var(--destructive) 35%, var(--border));
  border-radius: var(--radius);
  background: var(--card);
  break-inside: avoid;
}

h3 { color: var(--destructive); font-size: 1.5rem; font-weight: 400; justify-self: start }
.spelling { display: block }
ul { display: flex; flex-wrap: wrap; gap: 0.5rem 1.75rem; margin: 0; padding: 0; list-style: none }
li { display: grid; gap: 0.25rem; align-content: start; margin: 0; overflow-wrap: anywhere }
.pieces { display: flex; flex-wrap: wrap; gap: 0.2rem }
.pieces > span { display: grid; align-content: start; justify-items: center }
.sound { font-size: 0.875rem }
