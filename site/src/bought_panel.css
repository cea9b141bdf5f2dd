.bought li { flex-wrap: wrap; overflow-wrap: anywhere }
.payers { display: grid; gap: 0.4rem; margin: 0 }
.payers div { display: flex; justify-content: space-between; gap: 1rem }
.payers dt { color: inherit; font-size: inherit; overflow-wrap: anywhere }
.payers dd { margin: 0; font-weight: 700; font-variant-numeric: tabular-nums }
.bought li > div:first-child { flex-basis: 9rem }
.bought .row { flex: none; --gap: 0.4rem }
