li { gap: 0.5rem; align-items: center }
.you { width: 2rem; text-align: center }
