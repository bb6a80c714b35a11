.figures { display: grid; grid-template-columns: repeat(4, 1fr); gap: 10px; margin: 0; }
.panel { padding: 8px 12px; }
dt { color: var(--dim); font-size: 0.78rem; font-weight: 400; }
dd { margin: 0; }
.amount { font-size: 1.3rem; font-weight: 650; font-variant-numeric: tabular-nums; white-space: nowrap; }
b { font-weight: 500; }
.over { color: var(--bad); }
.under { color: var(--good); }

@media (width < 640px) {
  .figures { grid-template-columns: 1fr 1fr; }
}
