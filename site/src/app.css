.app { min-height: 100dvh; padding: 0 14px 14px; color: var(--ink); background: #06070e; }
header, main { max-width: 1680px; margin-inline: auto; }
header { display: flex; flex-wrap: wrap; align-items: center; gap: 8px 10px; padding-block: 10px; }
h1 { margin: 0 auto 0 0; font-size: 1.1rem; }
.results { display: grid; gap: 10px; min-width: 0; }
main { display: grid; grid-template-columns: minmax(0, 3fr) minmax(0, 8fr); gap: 10px; align-items: start; }
