.toolbar { gap: 0.25rem }
label { display: flex; align-items: center; gap: 0.5rem; white-space: nowrap }
input { width: auto; background: #ffffff12; border-color: #7fa598 }

@media (width < 48rem) { .toolbar { margin-inline-start: 0 } }
