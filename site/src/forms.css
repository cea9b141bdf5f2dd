form { display: grid; grid-template-columns: minmax(0, 1fr); gap: 0.9rem }
h2, form :global(p) { margin: 0 }
form :global(input:not([type="checkbox"])), form :global(select) { width: 100% }
footer { display: flex; flex-wrap: wrap; justify-content: end; gap: 0.5rem }
