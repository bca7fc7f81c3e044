/* This takes a line of the toolbar, under the Download button. */
.alert { flex-basis: 100%; overflow-wrap: anywhere }
