h3, h4 { font-size: 1.05rem }
.card { padding: 0.9rem 1rem; break-inside: avoid; overflow-wrap: anywhere }
.lack { display: grid; gap: 0.15rem; margin-top: 0.6rem; font-size: 0.82rem }
.lack b { color: var(--ink) }

@media screen {
  .sides, .sheets { display: grid; grid-template-columns: minmax(0, 1fr); gap: 2rem; align-items: start }
}

@media screen and (width >= 70rem) { .sides { grid-template-columns: minmax(0, 52rem) minmax(22rem, 1fr) } }

@media print {
  .unprinted { display: none }
  aside { break-before: page }
}
