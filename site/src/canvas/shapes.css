text { text-anchor: middle; dominant-baseline: central; fill: var(--foreground); font-size: 13px }

.tile .body { fill: var(--card); stroke: var(--input); stroke-width: 1.5 }
.tile .lid { fill: none; stroke: var(--input); stroke-width: 1.5 }
.tile.tinted .body { fill: var(--soft) }
.tile.tinted :is(.body, .lid) { stroke: var(--strong) }
.tile .name { font-weight: 600 }
.tile .name.table { font-family: ui-monospace, "Liberation Mono", monospace; font-weight: 400 }
.moat { fill: var(--canvas); stroke: var(--border) }

.writers rect { fill: var(--warning-soft); stroke: var(--warning-mark) }
.writers text { fill: var(--warning); font-size: 12.5px; font-weight: 700 }

.mark { color: var(--muted-foreground) }
.mark circle { fill: var(--card); stroke: var(--input) }
.mark :global(svg) { width: 14px; height: 14px }
.mark.pinned { color: var(--background) }
.mark.pinned circle { fill: var(--foreground); stroke: var(--canvas) }
.mark:is(.split, .circle) { color: var(--destructive-foreground) }
.mark:is(.split, .circle) circle { fill: var(--destructive-fill); stroke: var(--canvas) }

.region { fill: var(--strong); fill-opacity: 0.1; stroke: var(--strong); stroke-opacity: 0.6; stroke-width: 1.5 }
.region.selected { fill-opacity: 0.17; stroke-opacity: 1; stroke-width: 2.5 }
.region-label .body, .service-card .body { fill: var(--strong) }
.region-label text, .service-card text { fill: var(--background); font-size: 15px; font-weight: 700 }
.service-card .behind { fill: var(--strong); opacity: 0.35 }
.service-card .name { font-size: 18px }
.service-card .total { font-size: 14px; font-weight: 400 }

.arrow { color: var(--wire) }
.arrow.cut { color: var(--cut) }
.arrow .reach { fill: none; stroke: transparent; stroke-width: 14 }
.arrow:is(:hover, .selected) .reach { stroke: currentColor; stroke-opacity: 0.2 }
.arrow .line { fill: none; stroke: currentColor }
.arrow.reads .line { stroke-dasharray: 7 5 }
.arrow .head { fill: currentColor }
.arrow.decoupled .line { stroke-dasharray: 0 8; stroke-linecap: round }
.arrow.decoupled .head { fill: var(--canvas); stroke: currentColor; stroke-width: 1.5; stroke-linejoin: round }

.rate rect { fill: var(--card); stroke: var(--wire) }
.rate text { fill: var(--muted-foreground); font-weight: 700 }
.rate.cut rect { stroke: var(--cut) }
.rate.cut text { fill: var(--cut-text) }
