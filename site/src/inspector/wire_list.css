.wires li { display: grid; grid-auto-flow: dense; grid-template-columns: minmax(0, 1fr) minmax(0, 1fr) auto; align-items: center; gap: 2px 8px; padding: 5px 4px 5px 8px }
.wires :global(:is(input, select)) { width: 100%; min-width: 0 }
.wires :global(input) { text-align: end }
.wires span, .wires :global(small) { grid-column: 1 / -1 }
.cut { color: var(--cut-text); font-weight: 600 }
