.summary { display: grid; gap: .75rem; }

.choices { display: flex; flex-wrap: wrap; align-items: start; justify-content: space-between; gap: .4rem; }
.choices select { width: auto; font-size: .85rem; }
.unusual { border-color: var(--young); box-shadow: 0 0 0 2px var(--young); }

.fish-choice { display: flex; flex-wrap: wrap; gap: .4rem; }
.fish-choice button { border-radius: 2rem; }
.fish-choice [aria-pressed="true"] { background: var(--primary); color: var(--primary-foreground); }

.shares { display: flex; height: .7rem; overflow: hidden; border-radius: 1rem; background: var(--muted); }
.shares span { background: var(--outcome); transition: flex-grow .4s; }
.shares [data-outcome="unreached"] { opacity: .35; }

/* A figure is never broken. Long ones are smaller, and any that still don't fit move down whole. */
.areas { display: flex; flex-wrap: wrap; gap: .5rem; margin: 0; }
.areas > div { flex: 1; }
.areas dt { color: var(--outcome); font-weight: 600; }
.areas dd { margin: 0; font-size: .75rem; }
.areas .area { font-size: 1.5rem; font-weight: 700; line-height: 1.875rem; white-space: nowrap; }
.long .area { font-size: 1.1rem; }

/* It keeps its height, so that a tick doesn't move the proposals below it. */
.together { min-height: 2.6rem; font-size: .85rem; }
.together p { margin: 0; }
