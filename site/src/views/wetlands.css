.outcome { display: grid; }
.outcome b { color: var(--outcome); }
.outcome small, .reason { color: var(--muted-foreground); font-size: .82rem; }

.wetland-year { width: 100%; }
@media (min-width: 48rem) {
  .wetlands :global(.year-cell) { width: 42%; }
  .wetland-year { min-width: 17rem; }
}
@media (max-width: 40rem) {
  .wetlands :global(.year-cell) { display: block; grid-column: 1 / -1; padding-inline: 0; }
  .wetlands :global(.year-cell)::before { display: none; }
}

.track { position: relative; height: 1.35rem; border-radius: 3px; background: var(--muted); }
.brood-track { position: absolute; inset: .35rem 0; }

.key { display: flex; flex-wrap: wrap; gap: .2rem 1rem; margin: 0; padding: 0; font-size: .8rem; list-style: none; }
.key li { display: flex; align-items: center; gap: .35rem; margin: 0; }
.swatch { position: relative; width: 1rem; height: .65rem; }
