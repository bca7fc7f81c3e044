.keys { display: grid; gap: 0.375rem }
.keys div { display: flex; flex-wrap: wrap; gap: 0.25rem; justify-content: var(--keys-align, start) }
button { min-width: 2.3rem; height: 2.5rem; padding: 0 0.375rem; font-size: 1.375rem; font-weight: 400 }
