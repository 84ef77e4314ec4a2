.searches { display: flex; flex-wrap: wrap; gap: .4rem; }
.searches :global(button) { flex: auto; padding-inline: .5rem; font-size: .85rem; }

.proposal.ticked { border-color: var(--primary); background: color-mix(in srgb, var(--primary) 7%, transparent); }
.heading { display: flex; align-items: start; justify-content: space-between; gap: .25rem; }
.heading button { margin: -.3rem -.4rem -.3rem 0; }
.heading label { flex: 1; font-weight: 600; }
.detail { color: var(--muted-foreground); }

.form { display: grid; gap: .5rem; margin-top: .3rem; padding-top: .5rem; border-top: 1px solid var(--border); }
