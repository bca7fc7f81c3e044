.card { display: flex; flex-direction: column; gap: 0.75rem }
.next-step { display: flex; gap: 0.4rem; align-items: center; margin-top: auto; color: var(--primary-text); font-weight: 600 }
