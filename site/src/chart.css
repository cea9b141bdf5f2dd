.chart { display: flex; flex-direction: column; gap: 0.2rem; margin: 0 }
.plot { flex: 1; display: flex; justify-content: center; gap: 0.45rem; min-height: 7.5rem }
.column { flex: 1; display: grid; grid-template: 1fr auto / minmax(0, 1fr); min-width: 0; max-width: 5rem }
.column span { overflow: hidden; font-size: 0.72rem; text-align: center; text-overflow: ellipsis; white-space: nowrap }
.crowded .plot { gap: 0 }
.crowded .column { padding-inline: 0.15% }
.crowded .column span { display: none }

.bar { display: flex; flex-direction: column; justify-content: end; overflow: hidden; background: var(--tablecloth); border-radius: 0.3rem 0.3rem 0 0 }
@media (prefers-reduced-motion: no-preference) { .bar i { transition: height 0.35s ease } }
.on-hand { background: var(--on-hand) }
.to-buy { background: repeating-linear-gradient(135deg, var(--to-buy) 0 5px, #f7cf72 5px 10px) }

figcaption { display: flex; justify-content: center; gap: 1.2rem; margin: 0; font-size: 0.8rem }
figcaption i { display: inline-block; width: 0.75rem; height: 0.75rem; margin-right: 0.35rem; border-radius: 0.2rem }
