.outcome { display: grid; }
.outcome b { color: var(--outcome); }
.outcome small, .reason { color: var(--muted-foreground); font-size: .82rem; }

.wetlands :global(.year-cell) { width: 42%; }
.wetland-year { width: 100%; min-width: 17rem; }
.track { position: relative; height: 1.35rem; border-radius: 3px; background: var(--muted); }
.brood-track { position: absolute; inset: .35rem 0; }

.key { display: flex; flex-wrap: wrap; gap: .2rem 1rem; margin: 0; padding: 0; font-size: .8rem; list-style: none; }
.key li { display: flex; align-items: center; gap: .35rem; margin: 0; }
.swatch { position: relative; width: 1rem; height: .65rem; }
