.figures { display: grid; grid-template-columns: repeat(4, 1fr); gap: 10px; margin: 0; }
.panel { padding: 8px 12px; }
dt { color: var(--dim); font-size: 0.78rem; font-weight: 400; }
dd { margin: 0; }
.amount { font-size: 1.3rem; font-weight: 650; font-variant-numeric: tabular-nums; white-space: nowrap; }
b { font-weight: 500; }
.over { color: var(--bad); }
.under { color: var(--good); }
.wanted { color: var(--amber); font-weight: 500; }
.wanted.met { color: var(--good); }

/* In one column, the figures stay in sight while the chain is bent further down the page. */
@media (width < 860px) {
  .figures { position: sticky; top: 0; z-index: 5; padding-block: 4px; background: #06070e; }
}

@media (width < 640px) {
  .figures { gap: 4px; }
  .panel { padding: 5px 6px; border-radius: 8px; }
  dt, .hint { font-size: 0.66rem; line-height: 1.25; }
  .amount { font-size: 0.78rem; }

  /* There is room for three lines, so that a new figure can't shift a drawing under a finger. */
  .hint { min-height: 3.75em; }
}
