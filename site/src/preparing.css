.columns { --column-width: 22rem }
.word { display: flex; flex: 1; align-items: center; min-width: 0 }
.word .row { flex: 1 }
.word strong { min-width: 10rem; overflow-wrap: anywhere }
.inventory small { margin-inline-start: 0.2rem }

@media (max-width: 40rem) {
  .word strong { min-width: 100% }
}
