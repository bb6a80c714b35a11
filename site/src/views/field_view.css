footer { display: flex; flex-wrap: wrap; justify-content: space-between; gap: 4px 12px; padding: 6px 14px; }
svg { cursor: crosshair; touch-action: pan-y; }

.mark { cursor: move; }
.reach { fill: transparent; }
.mark:hover .reach { fill: #ffffff24; }
.dot { fill: var(--night); stroke: #a6f0cd; stroke-width: 2; }
.mark text { fill: #a6f0cd; font-size: 11px; text-anchor: middle; pointer-events: none; }
