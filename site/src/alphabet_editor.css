form { max-width: none }
.about { display: grid; grid-template-columns: repeat(auto-fit, minmax(14rem, 1fr)); gap: 1rem }
.about textarea { min-height: 0 }
.choices { padding: 0; list-style: none; --box-size: 2.75rem; --box-width: 4.25rem }
.choices li { display: flex; flex-wrap: wrap; gap: 0.3rem 0.75rem; align-items: center; margin: 0; padding-block: 0.45rem; border-top: 1px solid var(--border) }
.choices .sound { min-width: 2.5rem; font-size: 1.125rem }

/* A box that gets the focus scrolls clear of the toolbar. */
.choices :global(input) { scroll-margin-bottom: 12rem }

.suggestions { display: flex; flex: 1 1 10rem; flex-wrap: wrap; gap: 0.3rem }

.suggestions button {
  display: inline-flex;
  gap: 0.3rem;
  align-items: center;
  padding: 2px 0.4rem 2px 2px;
  border: 1px solid transparent;
  border-radius: 0.45rem;
  color: var(--muted-foreground);
  font-size: 0.8125rem;
}

.suggestions button:hover { border-color: var(--input) }
.suggestions button[aria-pressed=true] { border-color: var(--primary); background: none; color: var(--primary-text) }

.toolbar {
  position: sticky;
  bottom: 0;
  display: flex;
  flex-wrap: wrap;
  gap: 0.5rem;
  align-items: end;
  padding-block: 0.6rem;
  border-top: 1px solid var(--border);
  background: var(--background);
}

aside { display: grid; gap: 0.75rem }

@media (min-width: 60rem) {
  aside { position: sticky; top: 4.5rem; max-height: calc(100dvh - 5.5rem); overflow-y: auto }
}

/* On a phone the keys scroll sideways, above the bar at the bottom. */
@media (max-width: 40rem) {
  .toolbar { bottom: 3.5rem }
  .toolbar :global(.keys) { display: flex; width: 100%; overflow-x: auto }
  .toolbar :global(.keys div) { flex-wrap: nowrap }
}
