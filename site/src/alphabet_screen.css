.chart { --card-width: 6.25rem; gap: 0.5rem }

.chart li {
  display: grid;
  align-content: start;
  justify-items: center;
  margin: 0;
  padding: 0.4rem 0.4rem 0.6rem;
  border-radius: var(--radius);
  background: var(--tile);
  text-align: center;
  overflow-wrap: anywhere;
  break-inside: avoid;
}

.chart .sound { justify-self: start; font-size: 0.8125rem }
.letter { font-size: 2.25rem; line-height: 3.25rem }
.letter.unwritten { color: var(--muted-foreground); font-size: 1rem; font-style: italic }
.key-word { color: var(--primary-text) }
.later { margin-top: 1rem }
.word-list { columns: 12rem; padding: 0; list-style: none }
.word-list li { margin: 0; padding-block: 0.3rem; border-bottom: 1px solid var(--border); overflow-wrap: anywhere; break-inside: avoid }
.word-list .written { margin-inline-end: 0.4rem; font-size: 1.1875rem }

@media print {
  .actions { display: none }
  .chart li { border: 1px solid var(--border) }
}
