.card { overflow-wrap: anywhere }
.ruling { padding: 0.75rem 0.9rem; border-radius: var(--radius); background: var(--fill); color: var(--ink) }
.ruling strong { display: block; margin-bottom: 0.15rem; font-size: 1rem }

.chain { display: grid; gap: 0.5rem; padding-top: 1rem; border-top: 1px solid var(--border) }
.chain small { display: block; color: var(--muted-foreground) }
.ends { display: flex; justify-content: space-between; gap: 1rem }
.ends span:last-child { text-align: end }
.harmless { margin-top: 0.4rem }

.pair { display: grid; grid-template-columns: 1fr 5.5rem 1fr; align-items: center; text-align: center; color: var(--ink) }
.pair small { grid-column: 1 / -1; font-size: 0.75rem }
.part { padding: 0.3rem 0.4rem; border: 1.5px solid; border-radius: 6px; background: var(--fill); font-weight: 500 }

.wire { display: flex; align-items: center }
.wire::before, .wire::after { content: ""; flex: 1; border-top: 2px solid }
.is-gap .wire { gap: 0.4rem }
.is-gap .wire::before, .is-gap .wire::after { border-top-style: dotted }

.others { padding-inline-start: 1.1rem; font-size: 0.82rem; color: var(--muted-foreground) }
h3 { font-size: 1.1rem }
details { border-bottom: 0 }

.build { --gap: 0.6rem; padding-top: 1rem; border-top: 1px solid var(--border) }
.build h4 { font-size: 0.95rem }
.build details { border-top: 0 }
.build summary { padding-block: 0; font-size: 0.82rem }
.build .chain { margin-bottom: 0.75rem; border-top: 0 }
