.sides { display: grid; grid-template-columns: minmax(0, 1fr); gap: 1.5rem; align-items: start }

@media (width >= 70rem) {
  .sides { grid-template-columns: minmax(0, 1fr) 24rem }
  aside { position: sticky; top: 1rem }
}
