/* It's held at the top, so that the fields stay still as notes come and go below them. */
.editor { width: min(40rem, 100vw - 1.5rem); max-width: none; max-height: 94dvh; margin-top: 3dvh }

form { max-width: none }
footer { justify-content: end }
.remove { margin-inline-end: auto; color: var(--failed) }
.outcome { display: grid; gap: 0.5rem }
.outcome:empty { position: absolute }
