.suggestions { display: flex; flex: 1 1 7rem; flex-wrap: wrap; gap: 0.3rem; align-items: center }
.habits { display: flex; flex-wrap: wrap; gap: 0.3rem }

:is(.suggestions, .habits) button {
  display: inline-flex;
  gap: 0.3rem;
  align-items: center;
  padding: 2px 0.4rem 2px 2px;
  border: 1px solid transparent;
  border-radius: 0.45rem;
  color: var(--muted-foreground);
  font-size: 0.8125rem;
}

.habits button { padding-inline-start: 0.4rem; border: 1px dashed var(--input); text-align: start }
.suggestions button:hover { border-color: var(--input) }
.suggestions button[aria-pressed=true] { border-color: var(--primary); background: none; color: var(--primary-text) }
