.candidate { display: grid; gap: 1rem; align-content: start }
.exception { display: flex; flex-wrap: wrap; gap: 0 0.4rem; align-items: center; margin-block: 0.3rem; font-size: 0.875rem }
.where { flex: 1 1 6rem }
.name { overflow: hidden; text-overflow: ellipsis }

/* Its column is narrow, so a long symbol wraps. */
.sound { white-space: normal; overflow-wrap: anywhere }
