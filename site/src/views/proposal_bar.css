.bar { display: flex; flex-wrap: wrap; align-items: center; gap: 8px 12px; min-height: 62px; padding: 8px 14px; outline: none; }
.bar.has-offer { border-color: var(--cyan); }
p { display: grid; flex: 1 1 260px; margin: 0; }
.bar:has(button + button + button) p { flex-basis: 100%; }
b { color: var(--cyan); font-weight: 600; }
small { color: var(--dim); }
.low { color: var(--bad); }
label { font-weight: 400; }
progress { width: 100%; }
