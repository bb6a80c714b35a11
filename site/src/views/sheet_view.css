.pinning-sheet { width: 820px; max-width: calc(100vw - 16px); color: #14151f; background: white; }
header { display: flex; align-items: start; gap: 8px; }
hgroup { flex: 1; min-width: 0; overflow-wrap: anywhere; }

.facts { display: grid; grid-template-columns: repeat(5, 1fr); gap: 8px 12px; padding-block: 10px; border-block: 2px solid; }
dt { font-size: 0.78rem; font-weight: 400; }
dd { margin: 0; font-weight: 650; }

.body { display: grid; grid-template-columns: minmax(0, 5fr) minmax(0, 2fr); align-items: start; gap: 16px; }
.rows { --row-background: white; }
.rows :global(:is(th, td)) { height: auto; min-width: 0; padding: 4px 6px; }
.rows :global(td.wrap) { overflow-wrap: anywhere; }
b { font-size: 1.1em; }
.tick-box { display: block; width: 15px; height: 15px; margin-left: 8px; border: 1.5px solid; border-radius: 3px; }
.small-print { font-size: 0.78rem; }

/* The close-up's parts take their colors from these, which suit paper. */
svg { --body: white; --edge: #14151f; --tag: #e9eaf0; --ink: #14151f; --dim: #14151f; --night: white; }

@media screen {
  .paper-only { display: none; }
}

@media screen and (width < 640px) {
  .facts { grid-template-columns: 1fr 1fr; }
  .body { grid-template-columns: minmax(0, 1fr); }
  .rows :global(:is(th, td)) { padding-inline: 3px; font-size: 0.78rem; }
  .rows :global(:is(th, td):last-child) { display: none; }
}

@media print {
  .pinning-sheet { width: auto; max-width: none; padding: 0; }
  .rows :global(:is(th, td)) { padding-block: 1px; line-height: 1.3; }
  button { display: none; }
}
