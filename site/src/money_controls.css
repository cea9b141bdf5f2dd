.budget { display: flex; flex-wrap: wrap; align-items: end; gap: 0.6rem 1.4rem }
.budget label { width: 7.5rem; font-size: 0.85rem }
.budget input { min-width: 0; font-size: 1.1rem; font-weight: 700 }
.budget p { flex-basis: 100% }
.budget dl { display: flex; flex-wrap: wrap; gap: 0.4rem 1.4rem; margin: 0 }
.budget dt { font-size: 0.85rem }
.budget dd { margin: 0; font-size: 1.25rem; font-weight: 700; line-height: 2.4rem; font-variant-numeric: tabular-nums }
