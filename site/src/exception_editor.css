.exception { display: grid; flex: 1; grid-template-columns: minmax(0, 1fr); gap: 0.4rem; min-width: 0; padding-block: 0.3rem }
.exception :global(.field-error) { flex-basis: 100%; order: 1 }
.where { flex: 1 1 6rem; overflow-wrap: anywhere }
.sides { display: grid; grid-template-columns: repeat(auto-fit, minmax(min(12rem, 100%), 1fr)); gap: 0.4rem 0.75rem }
