form { display: grid; grid-template-columns: minmax(0, 1fr); gap: 0.9rem }
h2, p { margin: 0; overflow-wrap: anywhere }
input, select { width: 100% }
footer { display: flex; flex-wrap: wrap; justify-content: end; gap: 0.5rem }
