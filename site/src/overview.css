.overview { gap: 1rem 2.5rem }
@media (min-width: 50rem) { .overview { grid-template-columns: minmax(0, 5fr) minmax(0, 6fr) } }
.overview .stack { --gap: 0.6rem; justify-content: space-between }
h2 { font-size: clamp(1.35rem, 3vw, 1.75rem) }
