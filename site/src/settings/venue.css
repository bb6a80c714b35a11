.marks { --row-background: var(--night); font-size: 0.78rem; }
.marks :global(:is(th, td)) { padding: 3px; }
.marks :global(input) { width: 62px; padding-inline: 6px; text-align: end; }
