.candidate { display: grid; gap: 1rem; align-content: start }
.exception { display: flex; flex-wrap: wrap; gap: 0 0.4rem; align-items: center; margin-block: 0.3rem; font-size: 0.875rem }
.where { flex: 1 1 6rem }
