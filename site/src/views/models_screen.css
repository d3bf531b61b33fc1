.components { margin-bottom: 1rem }
.link { font-weight: 600; margin-inline-end: 0.35rem }
.part { display: inline-flex; flex-wrap: wrap; justify-content: start; gap: 0.25rem; height: auto }
.part .badge { height: auto; font-size: 0.82rem; text-align: start; white-space: normal; overflow-wrap: anywhere }
.part:hover .badge { outline: 1px solid }
.blank { background: none; border: 1px dashed; color: var(--lacking) }
