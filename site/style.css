@import "stet/look";

@palette { color: #b4462b; gray: warm }

:root {
  --font-heading: "Iowan Old Style", "Palatino Linotype", Palatino, Georgia, serif;
  --paper: light-dark(#fbf6ec, #211c1a);
  --tile: light-dark(#f1e8d8, #2e2724);
}

.app { background: var(--paper); }

.app > header {
  display: flex;
  flex-wrap: wrap;
  align-items: center;
  gap: 0 2rem;
  min-height: 3.5rem;
  padding: 0 1.25rem;
  border-bottom: 1px solid var(--border);
}

.app [role="tablist"] { align-self: stretch; border: 0; box-shadow: none; }
.app > main, .workspace { margin: 0; padding: 0; }
.tagline { margin: 0; color: var(--muted-foreground); }
@media (width < 1100px) { .tagline { display: none; } }
.actions { display: flex; margin-inline-start: auto; }

h2 { font-family: var(--font-heading); }
h1 { margin: 0; font-size: 1.45rem; }

.panel { display: grid; grid-template-columns: minmax(0, 1fr); align-content: start; gap: 1.25rem; padding: 1rem 1.25rem; }
.panel > section { display: grid; grid-template-columns: minmax(0, 1fr); gap: 0.5rem; }
.panel h2 { margin: 0; font-size: 1.125rem; }
.panel p { margin: 0; }
.hint { color: var(--muted-foreground); font-size: 0.8125rem; }

.tiles { display: grid; grid-template-columns: repeat(3, 1fr); gap: 0.375rem; }
.tiles.five { grid-template-columns: repeat(5, 1fr); }
.tiles.six { grid-template-columns: repeat(6, 1fr); }

.tile {
  display: grid;
  justify-content: center;
  justify-items: center;
  gap: 0.125rem;
  padding: 0.375rem 0 0.25rem;
  border: 1.5px solid transparent;
  border-radius: 0.625rem;
  background: var(--tile);
  font-size: 0.75rem;
}

.tile:hover:enabled { border-color: var(--input); }
.tile[aria-pressed="true"]:enabled { border-color: var(--primary); background: var(--background); }
.tile:disabled { opacity: 0.4; }
.tile canvas { width: 2.5rem; height: 2.5rem; }

.steps { display: grid; align-items: center; min-height: 2.25rem; outline: none; }
.steps ul { gap: 0.375rem; }
.steps li { gap: 0; padding: 0; border: 1px solid var(--border); border-radius: 0.5rem; background: var(--background); }

.sliders { display: grid; grid-template-columns: auto minmax(0, 1fr) 4rem; align-items: center; gap: 0.25rem 0.75rem; }
.sliders output { text-align: end; font-variant-numeric: tabular-nums; }

.panel > section > .segmented > button { flex: 1; }
.panel td { padding-block: 0.25rem; height: auto; }
.panel tr > :last-child { padding-inline-end: 0.75rem; }
.strip-name { display: inline-block; min-width: 1.5em; text-align: start; }
.dot { display: inline-block; width: 0.75em; height: 0.75em; margin-inline-end: 0.4em; border-radius: 50%; box-shadow: inset 0 0 0 1px rgb(0 0 0 / 0.25); }

.stripes { display: flex; overflow: hidden; border-radius: 0.25rem; }
.stripes > span { width: 0.5rem; height: 1.25rem; }

.ease { padding-inline-start: 0.625rem; border-inline-start: 3px solid #3a9465; }
.ease-stiff { border-color: #e0a422; }
.ease-twisty { border-color: #d63c3c; }
.ease strong { color: var(--foreground); }

@media screen and (width >= 800px) {
  .app { display: grid; grid-template-rows: auto minmax(0, 1fr); height: 100dvh; }
  .workspace { display: grid; grid-template: minmax(0, 1fr) / minmax(0, 1fr) 26rem; height: 100%; }
  .panel { position: relative; overflow-y: auto; }
}

/* On a phone the ball stays in view while the controls scroll under it. */
@media screen and (width < 800px) {
  :root { scroll-padding-top: min(52dvh, 28rem); }
  .app > header { column-gap: 0.5rem; padding-top: 0.5rem; }
  .app [role="tablist"] { order: 1; flex-basis: 100%; }
  .app [role="tab"] { flex: 1; justify-content: center; }
  .workspace .sheets { max-height: 45dvh; }
  .workspace .stage.dark { position: sticky; top: 0; z-index: 2; height: min(52dvh, 28rem); }
}

/* Each sheet is as large as its paper, and has its own margins. */
@page a5 { size: A5 landscape; margin: 0; }
@page a4 { size: A4 landscape; margin: 0; }
@page letter { size: letter landscape; margin: 0; }
@page a3 { size: A3 landscape; margin: 0; }

@media print {
  body:has(.paper-a5) { page: a5; }
  body:has(.paper-a4) { page: a4; }
  body:has(.paper-letter) { page: letter; }
  body:has(.paper-a3) { page: a3; }
  .app { background: none; }

  /* Only the sheets are printed. Stet's look pads the page to make room for a notice. */
  body > :not(.app), .app > :not(main), .panel { display: none; }
  body { padding: 0; }
}
