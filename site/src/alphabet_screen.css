.later { margin-top: 1rem }
.word-list { columns: 12rem; padding: 0; list-style: none }
.word-list li { margin: 0; padding-block: 0.3rem; border-bottom: 1px solid var(--border); overflow-wrap: anywhere; break-inside: avoid }
.spelling { margin-right: 0.4rem; font-size: 1.1875rem }

@media print {
  .actions { display: none }
}
