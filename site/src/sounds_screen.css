.cards { --card-width: 16rem }
.card { display: flex; flex-direction: column }
h2.sound { font-size: 1.5rem }
.bars { display: grid; grid-template-columns: auto 1fr auto; gap: 0.4rem 0.6rem; align-items: center }
.track { height: 0.625rem; overflow: hidden; border-radius: 1rem; background: var(--secondary); print-color-adjust: exact }
.bar { display: block; height: 100%; background: var(--input) }
.bar.favorite { background: var(--primary) }
.figure { font-size: 0.875rem; font-variant-numeric: tabular-nums; text-align: end }
.under { grid-column: 1 / -1; margin-top: -0.4rem }
details { margin-top: auto; padding: 0; border: 0 }
summary { padding-block: 0; color: var(--muted-foreground); font-size: 0.875rem; font-weight: 400 }
.place { display: grid; gap: 0.15rem; margin-top: 0.6rem }
.habits h3 { color: var(--muted-foreground); font: 0.875rem var(--font-sans) }
.habits > ul { padding: 0; list-style: none; font-size: 0.875rem }
.habits > ul > li { display: flex; gap: 0.6rem; align-items: center; margin: 0.4rem 0 0 }
.share { white-space: nowrap }
