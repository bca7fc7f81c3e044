.sheet { width: 100%; max-width: 44rem; margin-inline: auto }
form { --keys-align: center; max-width: none; text-align: center }
h1 { font-size: 2.5rem }
.boxes { display: flex; flex-wrap: wrap; gap: 0.75rem 0.4rem; justify-content: center }
.boxes label { display: flex; flex-direction: column; align-items: center; font-size: 1.125rem; --box-size: clamp(3.4rem, 14vw, 5rem) }
.boxes .sound { align-self: center; margin: 0 }
.boxes :global(.field-error) { flex-basis: 100%; order: 1 }
/* A box that gets the focus keeps its sound in view. */
.boxes :global(input) { scroll-margin-top: 4rem }
output { display: block; min-height: 1.4em; color: var(--primary-text); font-size: 2.5rem; line-height: 1.4; overflow-wrap: anywhere }
.spelling { display: block }
