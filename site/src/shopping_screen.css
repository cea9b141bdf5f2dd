.what { display: flex; flex-wrap: wrap; align-items: center; gap: 0.1rem 0.6rem; padding-block: 0.25rem }
.what small { flex-basis: 100% }
.total { display: flex; justify-content: space-between; align-items: baseline; font-size: 1.15rem }
.total b { font-size: 1.6rem }

.offers { display: flex; gap: 0.45rem; overflow-wrap: anywhere }
.offers > :global(svg) { flex: none; margin-top: 0.2em }
.offers button { font: inherit; font-weight: 700; text-decoration: underline }
@media print { .offers { display: none } }

.choices { display: grid; gap: 0.35rem; padding-block: 0.45rem }
