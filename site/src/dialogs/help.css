ol { display: grid; align-content: start; gap: 16px; margin: 0; padding: 0 }
li { display: grid; grid-template-columns: auto 1fr; gap: 12px; margin: 0 }
li :global(svg) { width: 20px; height: 20px; color: var(--primary-text) }
