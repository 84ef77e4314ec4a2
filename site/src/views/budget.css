.budget { display: flex; flex-wrap: wrap; align-items: center; justify-content: space-between; gap: .5rem; }
.budget :global(label) { font-size: .85rem; }
.amount :global(label) { display: flex; align-items: center; gap: .4rem; white-space: nowrap; }
.amount :global(input) { width: 6.8rem; }

/* It keeps its height, so that a new cost doesn't move the proposals from under the pointer. */
.choice-status { display: flex; align-items: center; min-height: 1.4rem; color: var(--muted-foreground); }
.choice-status.refused { color: var(--shut); font-weight: 600; }
