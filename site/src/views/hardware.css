.frame { fill: #59607e; stroke: var(--edge, #7d85a8); stroke-linejoin: round; }
.hole { fill: var(--night); }
.hoist { stroke: #aab0c8; stroke-width: 4; stroke-dasharray: 5 5; stroke-linecap: round; }
.hook { fill: var(--night); stroke: var(--amber); stroke-width: 3; }

.cabinet polygon { fill: var(--body, #1d2034); stroke: var(--edge, #4b5170); stroke-linejoin: round; }
.grille { stroke: var(--kind); stroke-width: 4; }
.cabinet text, .tag text { text-anchor: middle; dominant-baseline: central; }
.pin { fill: var(--ink); stroke: var(--night); stroke-width: 1.5; }
.tag rect { fill: var(--tag, #262a42); }
.tag text { fill: var(--tag-ink, var(--ink)); font-weight: 600; }
.aim { stroke: #f67b5c40; }

.plumb { pointer-events: none; }
.plumb line { stroke: #ffffff70; stroke-dasharray: 2 4; }
.plumb circle { fill: var(--night); stroke: var(--ink); }
.plumb path { fill: var(--ink); }

.ghost-chain { fill: #5fe0f012; stroke: var(--cyan); opacity: 0.7; pointer-events: none; }
.ghost-note { fill: var(--cyan); pointer-events: none; }
