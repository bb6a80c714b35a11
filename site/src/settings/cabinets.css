.count { display: flex; align-items: center; gap: 6px; }
.count h3 { flex: 1; }
.take-out { display: grid; grid-template-columns: minmax(0, 20rem) max-content; gap: 6px; }
.take-out select { min-width: 0; text-overflow: ellipsis; }
.order { display: grid; grid-template-columns: repeat(auto-fill, minmax(58px, 1fr)); gap: 4px; }
.order select { min-width: 0; padding-inline: 0; text-align: center; background-image: none; border-bottom: 2px solid var(--kind); cursor: pointer; }
.segmented { width: 100%; }
.segmented button { flex: 1; color: var(--kind); }
