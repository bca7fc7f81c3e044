/* This takes a line of the toolbar, under the Download button. */
.alert { flex-basis: 100%; overflow-wrap: anywhere }

/* The spellings' column would otherwise squeeze the sounds into a few on each line. */
@media (min-width: 60rem) {
  .sounds :global(.sound-row) { display: inline-grid; grid-template-columns: repeat(8, max-content) }
}
