.choice { display: grid; grid-template-columns: minmax(0, 1fr); gap: 0.4rem; margin: 0; padding-block: 0.45rem; border-top: 1px solid var(--border) }
.line { display: flex; flex-wrap: wrap; gap: 0.3rem 0.75rem; align-items: center }
.sound { min-width: 2.5rem; font-size: 1.125rem }

.suggestions { display: flex; flex: 1 1 7rem; flex-wrap: wrap; gap: 0.3rem; align-items: center }
.habits { display: flex; flex-wrap: wrap; gap: 0.3rem }

:is(.suggestions, .habits) button {
  display: inline-flex;
  gap: 0.3rem;
  align-items: center;
  padding: 2px 0.4rem 2px 2px;
  border: 1px solid transparent;
  border-radius: 0.45rem;
  color: var(--muted-foreground);
  font-size: 0.8125rem;
}

.habits button { padding-inline-start: 0.4rem; border: 1px dashed var(--input); text-align: start }
.suggestions button:hover { border-color: var(--input) }
.suggestions button[aria-pressed=true] { border-color: var(--primary); background: none; color: var(--primary-text) }

.exception { display: grid; flex: 1; grid-template-columns: minmax(0, 1fr); gap: 0.4rem; min-width: 0; padding-block: 0.3rem }
.exception :global(.field-error) { flex-basis: 100%; order: 1 }
.where { flex: 1 1 6rem; overflow-wrap: anywhere }
.sides { display: grid; grid-template-columns: repeat(auto-fit, minmax(min(12rem, 100%), 1fr)); gap: 0.4rem 0.75rem }
.add { margin-inline-start: auto }

@media (max-width: 40rem) {
  .choice > .line > .suggestions:has(button + button) { flex-basis: 100%; order: 1 }
  .add { flex-direction: column; gap: 0; height: auto; min-height: 2.75rem; padding-inline: 0.2rem; font-size: 0.6875rem }
}
