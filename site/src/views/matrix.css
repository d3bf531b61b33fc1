.matrix { max-height: max(90vh, 44rem) }
.matrix :global(td) { padding: 0.2rem; height: auto }
.matrix :global(td:first-child) { padding-inline: 0.75rem }
.matrix :global(th) { white-space: normal }

strong, small { display: block; line-height: 1.25 }
small { color: var(--muted-foreground); font-size: 0.72rem }

.cell {
  display: flex;
  align-items: center;
  gap: 0.4rem;
  width: 100%;
  min-width: 6.5rem;
  min-height: 2.3rem;
  padding: 0.15rem 0.5rem;
  border-radius: 6px;
  background: var(--fill);
  color: var(--ink);
  font-size: 0.78rem;
  font-weight: 500;
  line-height: 1.15;
  text-align: start;
  white-space: normal;
}

.cell :global(svg) { flex: none }
.cell.own { background: #1f7058; color: #fff }
