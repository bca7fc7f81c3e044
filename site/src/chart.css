.chart { --card-width: 6.25rem; gap: 0.5rem }

.chart > li {
  display: grid;
  align-content: start;
  justify-items: center;
  margin: 0;
  padding: 0.4rem 0.4rem 0.6rem;
  border-radius: var(--radius);
  background: var(--tile);
  text-align: center;
  overflow-wrap: anywhere;
  break-inside: avoid;
}

.chart .sound { justify-self: start; font-size: 0.8125rem }
.chart :global(.letter) { font-size: 2.25rem; line-height: 3.25rem }
.chart :global(.letter.unwritten) { color: var(--muted-foreground); font-size: 1rem; font-style: italic }
.key-word { color: var(--primary-text); font-size: 1.125rem }

/* An underline could be taken for the accent that's a line below. */
mark { position: relative; border-radius: 0.15em; outline: 1px solid; background: var(--card); color: var(--foreground); font-weight: 700 }

/* Padding would break the joins between Arabic letters. */
mark:not(.left-out, :dir(rtl)) { margin-inline: 0.1em; padding-inline: 0.1em }

/* A sound that's left out gets a caret, which takes no room in the word. */
mark.left-out { outline: none }
mark.left-out::after { content: ""; position: absolute; bottom: -0.15em; left: -0.25em; border: 0.25em solid transparent; border-bottom: 0.4em solid currentColor }

.chart > li:has(.exceptions) { grid-column: span 2 }
.exceptions { justify-self: stretch; padding: 0; list-style: none; text-align: start }
.exceptions li { display: flex; flex-wrap: wrap; gap: 0 0.6rem; align-items: center; margin: 0.4rem 0 0; padding: 0.3rem 0.3rem 0; border-top: 1px solid var(--border) }
.exceptions li > div { flex: 1 1 6rem }
.exceptions :global(.letter) { line-height: 1.4 }
.exceptions :global(.letter.written) { font-size: 1.75rem }
.where { display: block; font-size: 0.875rem }

@media print {
  .chart > li { border: 1px solid var(--border) }
}
