.candidate { display: grid; gap: 1rem; align-content: start }
