.overview { gap: 1rem 2.5rem }
@media (min-width: 50rem) { .overview { grid-template-columns: minmax(0, 5fr) minmax(0, 6fr) } }
.overview .stack { --gap: 0.6rem; justify-content: space-between }
h2 { font-size: clamp(1.35rem, 3vw, 1.75rem) }

.verdict { display: flex; gap: 0.45rem }
.verdict > :global(svg) { flex: none; margin-top: 0.2em }
.verdict button { font: inherit; font-weight: 700; text-decoration: underline }

.budget { display: flex; flex-wrap: wrap; align-items: end; gap: 0.6rem 1.4rem }
.budget label { width: 7.5rem; font-size: 0.85rem }
.budget input { min-width: 0; font-size: 1.1rem; font-weight: 700 }
.budget p { flex-basis: 100% }
.budget dl { display: flex; flex-wrap: wrap; gap: 0.4rem 1.4rem; margin: 0 }
.budget dt { font-size: 0.85rem }
.budget dd { margin: 0; font-size: 1.25rem; font-weight: 700; line-height: 2.4rem; font-variant-numeric: tabular-nums }

.chart { display: flex; flex-direction: column; gap: 0.2rem; margin: 0 }
.plot { flex: 1; display: flex; justify-content: center; gap: 0.45rem; min-height: 7.5rem }
.column { flex: 1; display: grid; grid-template: 1fr auto / minmax(0, 1fr); min-width: 0; max-width: 5rem }
.column span { overflow: hidden; font-size: 0.72rem; text-align: center; text-overflow: ellipsis; white-space: nowrap }
.crowded .plot { gap: 0 }
.crowded .column { padding-inline: 0.15% }
.crowded .column span { display: none }

.bar { display: flex; flex-direction: column; justify-content: end; overflow: hidden; background: var(--tablecloth); border-radius: 0.3rem 0.3rem 0 0 }
@media (prefers-reduced-motion: no-preference) { .bar i { transition: height 0.35s ease } }
.on-hand { background: var(--on-hand) }
.to-buy { background: repeating-linear-gradient(135deg, var(--to-buy) 0 5px, #f7cf72 5px 10px) }

figcaption { display: flex; justify-content: center; gap: 1.2rem; margin: 0; font-size: 0.8rem }
figcaption i { display: inline-block; width: 0.75rem; height: 0.75rem; margin-right: 0.35rem; border-radius: 0.2rem }
