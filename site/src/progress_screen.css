.meter { display: inline-flex; gap: 0.75rem; align-items: center; white-space: nowrap }
.meter progress { width: clamp(4rem, 60vw - 9rem, 40rem) }
.meter span { min-width: 5.5rem; text-align: end }
