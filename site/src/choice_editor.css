.choice { display: grid; grid-template-columns: minmax(0, 1fr); gap: 0.4rem; margin: 0; padding-block: 0.45rem; border-top: 1px solid var(--border) }
.choice :global(.line) { display: flex; flex-wrap: wrap; gap: 0.3rem 0.75rem; align-items: center }
.sound { min-width: 2.5rem; font-size: 1.125rem }
.add { margin-inline-start: auto }

@media (max-width: 40rem) {
  .choice > .line > :global(.suggestions:has(button + button)) { flex-basis: 100%; order: 1 }
  .add { flex-direction: column; gap: 0; height: auto; min-height: 2.75rem; padding-inline: 0.2rem; font-size: 0.6875rem }
}
