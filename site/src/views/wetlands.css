.outcome { display: grid; }
.outcome b { color: var(--outcome); }
.outcome small, .reason { color: var(--muted-foreground); font-size: .82rem; }

.wetland-year { width: 100%; min-width: 13rem; }
@media (min-width: 48rem) {
  .wetlands :global(.year-cell) { width: 42%; }
  .wetland-year { min-width: 17rem; }
}
@media (max-width: 40rem) {
  .wetlands :global(.year-cell) { display: block; grid-column: 1 / -1; padding-inline: 0; }
  .wetlands :global(.year-cell)::before { display: none; }
}
@media print and (max-width: 40rem) {
  .wetlands :global(thead) { display: none; }
  .wetlands :global(tr) { display: grid; grid-template-columns: 1fr auto 1fr; border-top: 1px solid var(--border); }
  .wetlands :global(td) { height: auto; border: 0; }
  .wetlands :global(td:last-child) { grid-column: 1 / -1; }
}

.next-year { display: block; color: var(--muted-foreground); font-size: .72rem; line-height: 1.35; }
.track { position: relative; height: 1.35rem; border-radius: 3px; background: var(--muted); }
.brood-track { position: absolute; inset: .35rem 0; }

.key { display: flex; flex-wrap: wrap; gap: .2rem 1rem; margin: 0; padding: 0; font-size: .8rem; list-style: none; }
.key li { display: flex; align-items: center; gap: .35rem; margin: 0; }
.swatch { position: relative; width: 1rem; height: .65rem; }
