.pair { display: grid; grid-template-columns: repeat(auto-fit, minmax(8rem, 1fr)); gap: 0.9rem }
.remove { margin-right: auto; color: var(--primary-text) }
