form { max-width: none }
.about { display: grid; grid-template-columns: repeat(auto-fit, minmax(14rem, 1fr)); gap: 1rem }
.about textarea { min-height: 0 }
.choices { padding: 0; list-style: none; --box-size: 2.75rem; --box-width: 4.25rem }

/* A control that gets the focus scrolls clear of the toolbar. */
.choices :global(:is(input, button)) { scroll-margin-bottom: 12rem }

.toolbar {
  position: sticky;
  bottom: 0;
  display: flex;
  flex-wrap: wrap;
  gap: 0.5rem;
  align-items: end;
  padding-block: 0.6rem;
  border-top: 1px solid var(--border);
  background: var(--background);
}

aside { display: grid; gap: 0.75rem }

@media (min-width: 60rem) {
  aside { position: sticky; top: 4.5rem; max-height: calc(100dvh - 5.5rem); overflow-y: auto }
}

/* On a phone the keys scroll sideways, above the bar at the bottom. */
@media (max-width: 40rem) {
  .toolbar { bottom: 3.5rem }
  .toolbar :global(.keys) { display: flex; width: 100%; overflow-x: auto }
  .toolbar :global(.keys div) { flex-wrap: nowrap }
}
