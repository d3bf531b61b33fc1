@import "stet/look";

@palette { color: #1d5c4d; gray: warm }

:root {
  --radius: 8px;
  --font-heading: "Iowan Old Style", Charter, "Bitstream Charter", Georgia, serif;
  --banner: #12352e;
  --covered: light-dark(#17604a, #8fdcbc);
  --covered-fill: light-dark(#dcf0e4, #173a2f);
  --lacking: light-dark(#844a00, #f5c372);
  --lacking-fill: light-dark(#fdeccb, #41300f);
  --failed: light-dark(#a3231b, #ffaaa1);
  --failed-fill: light-dark(#fde1dd, #4a1d19);
}

/* These three set the colors of whatever shows a verdict. */
.is-covered { --ink: var(--covered); --fill: var(--covered-fill) }
.is-gap { --ink: var(--lacking); --fill: var(--lacking-fill) }
.is-failed { --ink: var(--failed); --fill: var(--failed-fill) }

.page-width {
  width: 100%;
  max-width: 88rem;
  margin-inline: auto;
  padding-inline: clamp(1rem, 2.5vw, 2rem);
}

.screen-header {
  display: flex;
  flex-wrap: wrap;
  align-items: center;
  justify-content: space-between;
  gap: 0.75rem 2rem;
  margin-block: 1.25rem 1rem;
}

.screen-header h2 { font-size: 1.35rem }

.note { display: flex; gap: 0.6rem; padding: 0.75rem 1rem; border-radius: var(--radius); background: var(--fill); color: var(--ink) }
.note > svg { flex: none; margin-top: 0.2rem }

.field { display: grid; gap: 0.375rem }
.fields { display: grid; grid-template-columns: repeat(auto-fit, minmax(10rem, 1fr)); gap: 0.75rem 1rem; align-items: start }

/* Columns are named by the person, so a heading of any length has to be readable. */
main th, main th * { white-space: normal; overflow-wrap: break-word }

/* Paper can't be scrolled, so on any screen a long name has to break, and not widen its table. The
   columns share the sheet evenly, except in the annex, which sets its own. */
@media print {
  main { overflow-wrap: anywhere }
  main table:not(.annex *) { table-layout: fixed; font-size: 0.75rem }
  main :is(col, th):not(.annex *) { width: auto !important }
  main :is(button, .badge) { min-width: 0; max-width: 100%; height: auto; white-space: normal }
}
