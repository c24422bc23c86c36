@import "stet/look";

@palette { color: #b4441f; gray: warm }

/* The kinds of chore take their colors from prayer flags. */
:root {
  --radius: 10px;
  --font-size: 16px;
  --font-heading: "Iowan Old Style", Charter, Georgia, "Noto Serif", serif;
  --paper: light-dark(#f7f1e6, #171412);
  --sun: light-dark(#f2b32a, #e8b13c);
  --water: light-dark(#2471b8, #6db1ec);
  --need: light-dark(#2c7d52, #68c293);
  --extra: light-dark(#c23b4e, #f08a98);
  --can-wait: light-dark(#7655b5, #b29be6);
}

.kind-water { --kind: var(--water) }
.kind-need { --kind: var(--need) }
.kind-extra { --kind: var(--extra) }
.kind-can_wait { --kind: var(--can-wait) }

html, body { background: var(--paper); font-variant-numeric: tabular-nums }
.masthead, main { max-width: 78rem; margin-inline: auto; padding-inline: clamp(.75rem, 2.5vw, 1.5rem) }
main { padding-bottom: 3rem }

/* The family’s own words are drawn in these, and may be too long for a line. */
b, h3, small, dialog :is(h2, p) { overflow-wrap: anywhere }

.masthead { display: flex; flex-wrap: wrap; align-items: center; gap: .25rem 1rem; padding-block: .7rem }
.masthead h1 { flex: 1; margin: 0; font-size: 1.25rem; white-space: nowrap }
.masthead h1 svg { display: inline; width: 1.4rem; height: 1.4rem; margin-inline-end: .45rem; color: var(--primary-text); vertical-align: -.2rem }
.masthead [role=tablist] { margin: 0 }
.masthead em { font-weight: 400; color: var(--primary-text) }

main > .alert { margin-bottom: 1rem }

.panel { min-width: 0; padding: clamp(.85rem, 2vw, 1.25rem); border: 1px solid var(--border); border-radius: 14px; background: var(--card) }
.panel h2 { margin: 0; font-family: var(--font-heading); font-size: 1.3rem }

/* A narrow column to act in, and a wide one to look at. */
.spread { display: grid; grid-template-columns: 25rem minmax(0, 1fr); align-items: start; gap: 1rem }
.side > .alert { margin: 0 }
.side { display: grid; grid-template-columns: minmax(0, 1fr); gap: 1rem }

/* The browser would scroll to hold the plan still, and so move the controls beside it. */
@media (width > 62rem) {
  .side:first-child { overflow-anchor: none }
}

@media (max-width: 62rem) {
  .spread { grid-template-columns: minmax(0, 1fr) }
  .spread > .side { display: contents }
  .side > .last { order: 1 }
}

/* A chore in a list: its emblem, its words and then its buttons. */
.item { display: flex; align-items: center; gap: .7rem; margin: 0 }
.item > div { display: grid; flex: 1; min-width: 0; line-height: 1.3 }
.item b { font-weight: 600 }
.item small { font-size: .8rem; color: var(--muted-foreground) }

dialog { width: 36rem }

.intro { display: flex; flex-wrap: wrap; align-items: end; justify-content: space-between; gap: .75rem 2rem; margin-block: .5rem 1.1rem }
.intro h2 { margin: 0; font-family: var(--font-heading); font-size: 1.7rem }
.intro p { max-width: 46rem; margin: .2rem 0 0; color: var(--muted-foreground) }

/* Fields that sit side by side where there's room. */
.fields { display: grid; grid-template-columns: repeat(auto-fit, minmax(8.5rem, 1fr)); align-items: end; gap: .9rem }
.fields .field-error { order: 1; grid-column: 1 / -1 }
input:user-invalid { border-color: var(--destructive) }

@media (max-width: 40rem) {
  .masthead { column-gap: 0 }
  .masthead h1 { font-size: 1.1rem }
  .masthead [role=tablist] { order: 1; flex-basis: 100% }
  .masthead [role=tab] { flex: 1 }
}
