.offers { display: flex; flex-wrap: wrap; gap: 0.25rem }
.offers small { flex-basis: 100% }
.offers button { height: auto; min-height: 1.75rem; border: 1px solid var(--border); background: var(--background); white-space: normal; overflow-wrap: anywhere }
.offers [aria-pressed="true"] { background: var(--primary); color: var(--primary-foreground) }
