.side-picker { display: grid; gap: 0.15rem; align-content: start; min-width: 0 }
label { color: var(--muted-foreground); font-size: 0.8125rem; font-weight: 400 }
