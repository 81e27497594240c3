@import "stet/look";

@palette { color: #6d3fd1 }

:root {
  --radius: 10px;
  --font-size: 0.9rem;
  --good: light-dark(#0a7048, #5fe0ae);
  --caution: light-dark(#874b00, #ffcb6b);
  --bad: light-dark(#b92536, #ff9494);
}

html, body { background: light-dark(#f5f3f9, #0f0d16) }

.page { max-width: 96rem; margin-inline: auto; padding: 0 1.25rem 3rem }

.masthead {
  display: flex;
  flex-wrap: wrap;
  align-items: center;
  gap: 0.25rem 1rem;
  padding-block: 0.7rem;
}
.masthead h1 { display: flex; align-items: center; gap: 0.5rem; margin: 0; font-size: 1.2rem }
.masthead h1 svg { width: 1.5rem; height: 1.5rem; color: var(--primary-text) }
.masthead p { margin: 0; overflow-wrap: anywhere }
.notice { margin-block: 0 0.6rem }
.commands { display: flex; gap: 0.25rem; margin-inline-start: auto }

main { display: grid; grid-template-columns: minmax(0, 1fr); gap: 1.25rem; align-items: start }
.overview { display: grid; grid-template-columns: minmax(0, 1fr); gap: 0.6rem }

.drawing, .sheet {
  border: 1px solid var(--border);
  border-radius: var(--radius);
  background: var(--card);
}
.drawing { overflow: hidden; margin: 0; padding: 0 }

.sidebar > [role="tablist"] { margin: 0; padding-inline: 1rem }
.sidebar [role="tab"] { flex: auto; justify-content: center }
.fields {
  display: grid;
  grid-template-columns: minmax(0, 1fr);
  gap: 0.75rem;
  margin: 0;
  padding: 0.9rem 1rem 1rem;
}
.fields p { margin: 0 }
.part-choices [role="option"] { height: auto; padding-block: 0.4rem }
.pair { display: grid; grid-auto-columns: minmax(0, 1fr); grid-auto-flow: column; gap: 0.6rem }

.results, .report { display: grid; grid-template-columns: minmax(0, 1fr); gap: 1rem }
.results p { margin: 0 }
.report { gap: 0.7rem; padding: 1rem 1.1rem }
.report > header {
  display: flex;
  flex-wrap: wrap;
  align-items: baseline;
  justify-content: space-between;
  gap: 0 1rem;
}
.report :is(tr, th) { --row-background: var(--card); background: var(--card) }
.report td { height: auto; padding-block: 0.4rem }
.report td small { margin-inline-start: 0.4rem }
.report h2 { margin: 0; font-size: 1.05rem }

@media screen and (width >= 68rem) {
  main { grid-template-columns: minmax(0, 1fr) 22rem }
  .sidebar {
    position: sticky;
    top: 0.75rem;
    grid-area: 1 / 2 / 3;
    overflow-y: auto;
    max-height: calc(100dvh - 1.5rem);
  }
}

/* Here the verdict's height varies with its words, so it goes under the drawing. */
@media screen and (width < 78rem) {
  .drawing { order: -1 }
}

@media (width < 48rem) {
  #kit :is(th, td) { min-width: 0; padding-inline: 0.3rem }
  .page { padding-inline: 0.6rem }
}

/* A phone has room for the relay's column only in smaller type. */
@media (width < 28rem) {
  #kit.relayed { padding-inline: 0.6rem }
  #kit.relayed :is(th, td) { padding-inline: 0.2rem; font-size: 0.78rem }
}

/* The crew sheet has the drawing and the results, without the controls. */
@media print {
  html, body { background: none }
  .page { padding: 0; print-color-adjust: exact }
  .commands, .sidebar, .tools, .instructions, .banner button, details:not([open]) {
    display: none !important;
  }
  .report { break-inside: avoid }
}
