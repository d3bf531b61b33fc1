.plan { display: grid; gap: 0.5rem; margin: 0; padding: 0; list-style: none }
.plan:empty { display: none }

.plan li {
  display: grid;
  grid-template-columns: 2rem minmax(0, 1fr) 17rem auto;
  align-items: center;
  gap: 0.75rem 1.5rem;
  margin: 0;
  padding: 0.8rem 1.25rem;
  overflow-wrap: anywhere;
}

h3 { font-size: 1rem }
.plan p, .plan h3 { margin-block: 0.15rem }
.ordinal { font: 2rem var(--font-heading); color: var(--primary-text); text-align: center }

.bar { display: flex; gap: 2px; margin-bottom: 0.35rem }
.bar span { flex: 1; height: 0.7rem; border-radius: 2px; background: var(--border) }
.bar .had { background: #2b8068 }
.bar .gained { background: #e0a92e }

@media (width < 60rem) {
  .plan li { grid-template-columns: 1.25rem minmax(0, 1fr); gap: 0.75rem; align-items: start }
  .plan li > :not(.ordinal) { grid-column: 2 }
}
