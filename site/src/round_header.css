.round-nav { display: flex; gap: clamp(0.875rem, 3vw, 1.75rem); overflow-x: auto; border-bottom: 1px solid var(--border) }

.round-nav a {
  padding-block: 0.6rem;
  border-bottom: 3px solid transparent;
  border-radius: 0;
  color: var(--muted-foreground);
  font-weight: 500;
  text-decoration: none;
  white-space: nowrap;
}

.round-nav a:hover { color: var(--foreground) }
.round-nav a[aria-current] { border-color: var(--primary); color: var(--foreground) }

@media (max-width: 40rem) {
  .round-nav { gap: 0.8rem; font-size: 0.875rem }
}

@media print {
  .round-nav { display: none }
}
