#inspector { display: flex; flex: 1; flex-direction: column; min-height: 0; outline: none }
header { display: flex; align-items: center; gap: 4px; padding: 4px 8px; border-bottom: 1px solid var(--border) }
h2 { flex: 1; margin: 0; font-size: 15px }
.panel-body { gap: 14px }
.panel-body :global(.beside) { display: grid; grid-template-columns: minmax(0, 1fr) auto; align-items: end; gap: 8px }
