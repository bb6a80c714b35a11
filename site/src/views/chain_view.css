section { display: flex; flex-direction: column; }
svg { max-height: 78dvh; touch-action: pan-y; }
footer { margin-top: auto; padding: 0 14px 12px; }

.handle { cursor: ew-resize; outline: none; }
.handle:hover { --body: #2b3050; --edge: #aab0c8; }
.handle.picked { --body: #45331f; --edge: var(--amber); --tag: var(--amber); --tag-ink: var(--night); }
.handle:focus-visible { --edge: white; }

.rope { stroke: var(--dim); stroke-width: 2; }
.knob { fill: var(--amber); stroke: var(--edge, var(--night)); stroke-width: 2; }
.arrows { fill: none; stroke: var(--night); stroke-width: 2; stroke-linecap: round; }

.plate { display: grid; grid-template-columns: repeat(auto-fill, minmax(40px, 1fr)); gap: 4px; margin-top: 6px; }
.plate button { padding: 5px 0; text-align: center; font-weight: 600; background: #262a42; border-radius: 20px; }
.plate button:hover { background: #3a4062; }
.plate button[aria-pressed="true"] { color: var(--night); background: var(--amber); }
