.ground { fill: #101f1f; stroke: #4f9a7c; stroke-width: 1.5; stroke-linejoin: round; }
.tower { fill: none; stroke: #6a7190; stroke-width: 2.5; }
.box { fill: var(--ink); stroke: var(--night); }
.ghost-tower { opacity: 0.8; }
.ghost-tower .tower { stroke: var(--cyan); stroke-dasharray: 4 3; }
.ghost-tower .box { fill: var(--cyan); }
.person { fill: #080912; stroke: #ffffff30; stroke-width: 0.6; }
.person path { stroke: #080912; stroke-linecap: round; }
.house { fill: #171a2b; stroke: #6a7190; }
.window { fill: #ffd98a; }
.fence { color: var(--good); fill: currentcolor; stroke: currentcolor; stroke-width: 2.5; }
.fence.over { color: var(--bad); }
