.verdict { display: flex; gap: 0.45rem }
.verdict > :global(svg) { flex: none; margin-top: 0.2em }
.verdict button { font: inherit; font-weight: 700; text-decoration: underline }
