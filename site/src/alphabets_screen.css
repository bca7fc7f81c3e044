.candidate { display: grid; gap: 1rem; align-content: start }
.exception { display: flex; gap: 0.4rem; align-items: center; width: max-content; max-width: 16rem; margin-block: 0.3rem; font-size: 0.875rem; white-space: normal }
.exception :global(.tile) { flex: none }
