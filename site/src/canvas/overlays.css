.trail { fill: none; stroke: var(--ring); stroke-width: 2.5; stroke-dasharray: 2 7; stroke-linecap: round; stroke-linejoin: round; pointer-events: none }
.trail.loop { fill: var(--ring); fill-opacity: 0.07 }

.ghost-box { pointer-events: none }
.ghost-box rect { fill: var(--selected); stroke: var(--ring); stroke-width: 2; stroke-dasharray: 6 4 }
.ghost-box text { fill: var(--primary-text); font-size: 15px; font-weight: 600; text-anchor: middle; dominant-baseline: central }
