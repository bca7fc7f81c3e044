.losses { display: block; overflow-wrap: anywhere }
.losses ul { display: grid; gap: 0.4rem; margin: 0.5rem 0 0; padding: 0; list-style: none }
.losses li { margin: 0 }
.losses :global(.tile) { background: var(--card); white-space: pre-wrap }
[role=status] > * + * { margin-top: 0.75rem }
