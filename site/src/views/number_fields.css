.field-notices { position: fixed; inset: auto 1rem 1rem; z-index: 10; display: grid; gap: .5rem; width: fit-content; margin: auto; }
.alert { display: flex; align-items: center; gap: .75rem; border: 1px solid var(--shut); background: var(--card); box-shadow: 0 2px 12px #0004; }
@media print { .field-notices { display: none; } }
