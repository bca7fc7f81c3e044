.figures { display: grid; grid-template-columns: 1fr; gap: 0.75rem }
.figures div { position: relative; display: flex; gap: 0.5rem; align-items: baseline; justify-content: space-between }
.figures div:has(progress) { padding-bottom: 0.6rem }
dt { color: var(--foreground); font-size: 0.875rem }
dd { margin: 0; font-size: 1.25rem; font-weight: 600; font-variant-numeric: tabular-nums; white-space: nowrap }
small { display: inline; color: var(--muted-foreground); font-size: 0.75rem; font-weight: 400 }
progress { position: absolute; inset: auto 0 0 }
.brief { align-self: center; margin: 0; font-weight: 600 }
