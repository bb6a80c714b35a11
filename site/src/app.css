.app { min-height: 100dvh; padding: 0 14px 14px; color: var(--ink); background: #06070e; }
header, main { max-width: 1680px; margin-inline: auto; }
header { display: flex; flex-wrap: wrap; align-items: center; gap: 8px 10px; padding-block: 10px; }
h1 { margin: 0 auto 0 0; font-size: 1.1rem; }
.results { display: grid; grid-template-columns: minmax(0, 1fr); align-content: start; gap: 10px; min-width: 0; }
main { display: grid; grid-template-columns: minmax(0, 3fr) minmax(0, 8fr) 284px; gap: 10px; }

@media (width < 1200px) {
  main { grid-template-columns: minmax(0, 3fr) minmax(0, 8fr); }
  main :global(.settings) { grid-column: 1 / -1; }
}

@media (width < 860px) {
  main { grid-template-columns: minmax(0, 1fr); }
  .results { display: contents; }
  .results > :global(*) { order: -1; }
}

@media print {
  .app { min-height: 0; padding: 0; background: none; }
  header, main { display: none; }
}
