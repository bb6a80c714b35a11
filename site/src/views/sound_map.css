.shade-0 { --shade: #1a1238; }
.shade-1 { --shade: #2e1659; }
.shade-2 { --shade: #4d1a75; }
.shade-3 { --shade: #742181; }
.shade-4 { --shade: #a3307e; }
.shade-5 { --shade: #dd526b; color: var(--night); }
.shade-6 { --shade: #f67b5c; color: var(--night); }
.shade-7 { --shade: #feb078; color: var(--night); }
.shade-8 { --shade: #fde5a7; color: var(--night); }

.contour { fill: var(--shade); }
.limit-contour { fill: none; stroke: var(--ink); stroke-dasharray: 4 4; opacity: 0.7; }

.key { display: flex; flex-wrap: wrap; align-items: center; gap: 6px; font-size: 0.7rem; }
.shades { display: flex; overflow: clip; color: var(--ink); border-radius: 4px; }
.shades span { width: 2.1em; text-align: center; background: var(--shade); }
.limit::before { content: ""; display: inline-block; width: 16px; margin: 0 4px 3px 0; border-top: 1px dashed var(--ink); }
