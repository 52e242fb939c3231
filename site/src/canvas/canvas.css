/* What's panned past the edge still shows, under the toolbar and the legend. */
#canvas { display: block; width: 100%; height: 100%; min-height: 0; overflow: visible; outline: none; cursor: grab; touch-action: none; user-select: none }
#canvas:active { cursor: grabbing }
#canvas:not(.tool-move) { cursor: crosshair }

.handle { outline: none }
.handle:hover :global(.body) { stroke-width: 2.5 }
.handle:is([aria-pressed=true], :focus-visible) :global(.body) { stroke: var(--foreground); stroke-width: 3 }
.handle:focus-visible :global(.body) { stroke-dasharray: 6 3 }

.dim { opacity: 0.22; transition: opacity 150ms }
