@import "stet/look";

@palette { color: #ffb347; gray: cool }

:root {
  --font-size: 14px;
  --night: #0d0e1a;
  --line: #2a2d42;
  --ink: #eceefa;
  --dim: #9ba1bd;
  --amber: #ffb347;
  --cyan: #5fe0f0;
  --good: #62dd9b;
  --bad: #ff7480;
}

.panel {
  min-width: 0;
  overflow: clip;
  background: var(--night);
  border: 1px solid var(--line);
  border-radius: 12px;
}

.panel > header {
  display: flex;
  flex-wrap: wrap;
  align-items: center;
  gap: 2px 12px;
  padding: 10px 14px;
}

.panel h2 { margin: 0; font-size: 0.9rem; }
.hint { margin: 0; color: var(--dim); font-size: 0.78rem; }
.toast { overflow-wrap: anywhere; }

/* A drawing is given only a width, so that the pointer's place scales exactly to its viewBox. */
.drawing { display: block; width: 100%; user-select: none; font-size: 12px; font-variant-numeric: tabular-nums; }
:where(.drawing text) { fill: var(--dim); }
.gridline { stroke: #ffffff14; }

.kind-a { --kind: #f67b5c; }
.kind-b { --kind: #b58cff; }
.kind-c { --kind: #6fb4ff; }

.settings { padding: 4px 14px 14px; }
.settings [role="tabpanel"] { display: grid; grid-template-columns: minmax(0, 1fr); gap: 8px; padding-top: 8px; }
.settings h3 { margin: 6px 0 0; font-size: 0.9rem; }
.entries { display: grid; grid-template-columns: repeat(auto-fill, minmax(112px, 1fr)); align-items: end; gap: 8px; }
.entries label { gap: 2px; color: var(--dim); font-size: 0.78rem; font-weight: 400; }
.entries :is(input, select) { width: 100%; min-width: 0; color: var(--ink); }
input:invalid { border-color: var(--bad); outline-color: var(--bad); }
