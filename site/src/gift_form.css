form { display: grid; grid-template-columns: minmax(0, 1fr); gap: 0.9rem }
h2, p { margin: 0 }
.pair { display: grid; grid-template-columns: repeat(auto-fit, minmax(8rem, 1fr)); gap: 0.9rem }
input:not([type="checkbox"]), select { width: 100% }
footer { display: flex; flex-wrap: wrap; justify-content: end; gap: 0.5rem }
.remove { margin-right: auto; color: var(--primary-text) }
