@import "stet/look";

@palette { color: #a5343f; gray: warm }

/* The type is larger than usual, since many who use this are older. */
:root {
  font-size: 112.5%;
  --font-size: 1rem;
  --font-heading: "Iowan Old Style", "Palatino Linotype", Palatino, Georgia, "Liberation Serif", serif;
  --radius: 0.55rem;
  --tablecloth: light-dark(#faf3e7, #1e1916);
  --panel: light-dark(#fffdf8, #2a2420);
  --edge: light-dark(#e6d8c3, #453b34);
  --notice: light-dark(#f8e0da, #43282a);
  --cord: light-dark(#8a6a48, #c4a47e);
  --on-hand: light-dark(#2c6a5c, #5fb39f);
  --to-buy: #e9a825;
  --to-buy-wash: #ffe9ad;
}

body { background: var(--tablecloth) }
h1, h2, h3 { font-family: var(--font-heading); font-weight: 700 }
h2 { font-size: 1.45rem; line-height: 1.2 }

.app { max-width: 74rem; margin-inline: auto; padding: 0.9rem clamp(0.7rem, 2.5vw, 1.6rem) 10rem }

.masthead { display: flex; flex-wrap: wrap; align-items: center; gap: 0.5rem 1rem; margin-bottom: 0.8rem }
.masthead h1 { display: flex; align-items: center; gap: 0.5rem; margin: 0 auto 0 0; font-size: clamp(1.3rem, 4vw, 1.8rem) }
.masthead h1 svg { color: var(--primary-text) }

.steps { display: flex; gap: 0.3rem; margin-bottom: 1rem; padding: 0.3rem; background: var(--edge); border: 0; border-radius: 0.9rem; box-shadow: none }
.steps [role="tab"] {
  flex: 1;
  justify-content: center;
  gap: 0.5rem;
  height: auto;
  min-height: 2.6rem;
  margin: 0;
  padding: 0.2rem 0.3rem;
  color: var(--foreground);
  border: 0;
  border-radius: 0.65rem;
  box-shadow: none;
  font-size: 1.05rem;
  font-weight: 700;
}
.steps [aria-selected="true"] { background: var(--panel); box-shadow: 0 1px 3px #0003 }
.step { display: grid; place-items: center; width: 1.5rem; height: 1.5rem; background: var(--tablecloth); border-radius: 50%; font-size: 0.85rem }
[aria-selected="true"] .step { color: var(--primary-foreground); background: var(--primary) }
@media (max-width: 40rem) {
  .masthead { row-gap: 0.1rem; margin-bottom: 0.4rem }
  .steps { gap: 0; margin-bottom: 0.7rem }
  .steps [role="tab"] { flex: auto; flex-direction: column; gap: 0.1rem; font-size: 0.85rem }
}

.screen { display: grid; grid-template-columns: minmax(0, 1fr); gap: 1.1rem }

.panel {
  display: grid;
  grid-template-columns: minmax(0, 1fr);
  align-content: start;
  gap: 0.8rem;
  padding: 1.1rem clamp(0.8rem, 2vw, 1.3rem);
  background: var(--panel);
  border: 1px solid var(--edge);
  border-radius: 0.9rem;
}
.panel h2, .panel p { margin: 0 }

/* A table wraps its words to fit the panel, so that the buttons in its last column stay whole. */
.panel .data-table td { white-space: normal }
.panel .data-table .wrap { min-width: 6rem; overflow-wrap: anywhere }

/* News and the keyboard's focus stay clear of the bar that shows what's in hand. */
html:has(.in-hand) { scroll-padding-bottom: 14rem }
.toasts.raised { --toasts-inset: 1rem 1rem auto auto }

.panel-top { display: flex; flex-wrap: wrap; align-items: center; justify-content: space-between; gap: 0.6rem 1rem }
/* In a narrower window, a panel beside the table wouldn't leave it room. */
@media (min-width: 78rem) { .screen:is(.screen-gifts, .screen-shopping) { grid-template-columns: minmax(0, 1fr) 23.5rem; align-items: start } }

@page { margin: 12mm }
@media print {
  body { background: none }
  .app { max-width: none; padding: 0 }
  .masthead, .steps, .in-hand { display: none }
  .screen { display: block }
}
