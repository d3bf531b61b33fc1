.sample { padding: 0.9rem; border-radius: var(--radius); background: var(--muted) }
.sample small { align-self: end }
.sample .link { align-self: start; justify-self: start }
