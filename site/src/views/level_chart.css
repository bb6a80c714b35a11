svg { touch-action: pan-y; outline-offset: -3px; }
svg:focus:not(:focus-visible) { outline: none; }
polyline { fill: none; stroke: currentcolor; stroke-width: 2.5; stroke-linejoin: round; }
polygon { fill: currentcolor; opacity: 0.1; }
.current { color: var(--amber); }
.current circle { fill: var(--good); }
.current.over circle { fill: var(--bad); }
.limit-line { stroke: var(--ink); stroke-dasharray: 4 4; opacity: 0.7; }
.wanted line { stroke: var(--good); stroke-dasharray: 8 3; }
.wanted text { fill: var(--good); }
.probe { stroke: var(--dim); }
.proposed { color: var(--cyan); fill: var(--cyan); }
.proposed polygon { display: none; }
.legend { display: flex; gap: 12px; margin-left: auto; }
