.wires li { display: grid; grid-template-columns: minmax(0, 1fr) 6.5rem auto; align-items: center; gap: 2px 8px; padding: 3px 4px 3px 8px }
.wires :global(input) { width: 100%; min-width: 0; text-align: end }
.wires :global(small) { grid-area: 2 / 1 / 3 / -1 }
.cut { color: var(--cut-text); font-weight: 600 }
