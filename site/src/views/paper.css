.paper { color: #1d1c19; font: 1rem/1.5 var(--font-heading); overflow-wrap: anywhere }

header { padding-bottom: 1.25rem; border-bottom: 3px double; text-align: center }
h2 { font: 500 clamp(1.5rem, 4vw, 2.1rem) var(--font-heading) }
h3 { margin-bottom: 0.5rem; font: 500 1.4rem var(--font-heading) }
time, .day { white-space: nowrap }
small { display: block; font: 0.75rem var(--font-sans); color: #625e55 }

dl { display: grid; grid-template-columns: 9rem minmax(0, 1fr); gap: 0.9rem 1rem; align-items: baseline; margin-block: 1.75rem }
dt { font: 600 0.7rem var(--font-sans); letter-spacing: 0.08em; text-transform: uppercase; color: #625e55 }
dd { margin: 0; white-space: pre-line }
dd b { margin-inline-end: 0.35rem }

.signing { display: grid; grid-template-columns: 1fr 1fr; gap: 2rem; margin-top: 4.5rem; break-inside: avoid }
.signing p { margin: 0; padding-top: 0.3rem; border-top: 1px solid }

/* The columns' widths are fixed, so that a long name wraps in its own and squeezes no other. */
table { table-layout: fixed; width: 100%; margin-top: 1rem; font: 0.82rem var(--font-sans) }
td { padding-block: 0.4rem; white-space: normal }
.cited + .cited { margin-top: 0.3rem }
.cited span { display: inline-block; font-style: italic }
th:nth-child(2) { width: 20% }
th:last-child { width: 32% }

@media screen {
  .paper { padding: clamp(1rem, 4vw, 3.5rem); background: #fff; box-shadow: 0 1px 3px #0003, 0 12px 32px #00000014; overflow-x: auto }
}

@media screen and (width < 36rem) {
  dl { grid-template-columns: minmax(0, 1fr); gap: 0.2rem }
  dd { margin-bottom: 0.7rem }

  /* The models and their parts get a line of their own. */
  tr { display: grid; grid-template-columns: 5fr 5fr 6fr 4fr; border-bottom: 1px solid var(--border) }
  th:nth-child(2) { width: auto }
  th, td { min-width: 0; height: auto; border: 0 }
  th:last-child, td:last-child { grid-column: 1 / -1; width: auto; padding: 0 0 0.5rem }
}

@media print { .annex { break-before: page } }
