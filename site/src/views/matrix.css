.matrix { max-height: max(90vh, 44rem) }
.matrix :global(td) { padding: 0.2rem; height: auto; overflow-wrap: anywhere }
.matrix :global(td:first-child) { padding-inline: 0 0.6rem }

strong, small { display: block; line-height: 1.25 }
small { color: var(--muted-foreground); font-size: 0.72rem }

.cell {
  display: flex;
  align-items: center;
  justify-content: start;
  gap: 0.4rem;
  width: 100%;
  min-width: 6.5rem;
  min-height: 2.3rem;
  padding: 0.15rem 0.5rem;
  border-radius: 6px;
  background: var(--fill);
  color: var(--ink);
  font-size: 0.78rem;
  font-weight: 500;
  line-height: 1.15;
  text-align: start;
  white-space: normal;
}

.cell :global(svg) { flex: none }
.cell.own { background: #1f7058; color: #fff }
.cell:hover { filter: brightness(0.95) }
.cell[aria-pressed="true"] { box-shadow: 0 0 0 1px var(--background), 0 0 0 3px var(--foreground) }

.legend { gap: 0.5rem 1.25rem; margin: 0.75rem 0 0; padding: 0; font-size: 0.8rem; color: var(--muted-foreground) }
.legend li { display: flex; align-items: center; gap: 0.4rem; margin: 0 }
.swatch { display: flex; padding: 0.2rem; border-radius: 4px; background: var(--fill); color: var(--ink) }
.swatch.own { background: #1f7058; color: #fff }

@media (width < 48rem) { small { display: none } }
@media print { .cell { min-width: 0 } }
