.tools { display: flex; flex-wrap: wrap; align-items: center; gap: .3rem .9rem; padding: .4rem .5rem; }
.hint { flex: 1 1 14rem; margin: 0; font-size: .85rem; color: var(--muted-foreground); }

@media (max-width: 30rem) {
  .segmented { flex: 1; }
  .segmented :global(svg) { display: none; }
}
