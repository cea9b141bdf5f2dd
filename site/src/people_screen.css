.add { display: grid; grid-template-columns: minmax(0, 30rem) auto; justify-content: start; align-items: start; gap: 0.6rem }
.add textarea { min-height: 0; max-height: 12rem; resize: none }
.add button { margin-top: 1.85rem }

.headings { display: grid; grid-template-columns: 13.7rem auto; margin: 0.4rem 0 -0.5rem 2.95rem; font-size: 0.9rem }
.people { margin: 0; padding: 0; list-style: none }
.people li {
  display: grid;
  grid-template-columns: auto minmax(0, 13rem) minmax(0, 1fr) auto;
  align-items: start;
  gap: 0.5rem 0.7rem;
  padding-block: 0.7rem;
  border-top: 1px solid var(--edge);
}
.people li > :global(.avatar) { margin-top: 0.15rem }
.who { width: 100%; font-weight: 700 }
.declines { display: grid; grid-template-columns: minmax(0, 1fr); gap: 0.2rem; overflow-wrap: anywhere }

@media (max-width: 40rem) {
  .headings { display: none }
  .people li { grid-template-columns: auto minmax(0, 1fr) auto }
  .declines { grid-area: 2 / 1 / 3 / -1 }
}
