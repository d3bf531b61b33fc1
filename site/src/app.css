main { padding-block: 0.4rem 4rem }

.steps { counter-reset: step }

.steps :global([role="tab"])::before {
  counter-increment: step;
  content: counter(step) / "";
  display: inline-grid;
  flex: none;
  place-items: center;
  width: 1.3rem;
  height: 1.3rem;
  border-radius: 50%;
  background: var(--muted);
  font-size: 0.72rem;
}

.steps :global([aria-selected="true"])::before { background: var(--primary); color: var(--primary-foreground) }

@media (width < 48rem) { .steps { display: grid; grid-template-columns: repeat(3, auto); gap: 0; justify-items: start } }
@media print { .steps { display: none } main { padding: 0 } }
