.life-chart { display: grid; gap: 2rem; margin: 0 }

/* The labels are drawn outside the plot, in its margins. */
svg { overflow: visible }
.life-chart > svg { width: calc(100% - 4.75rem); height: 15rem; margin: 1.75rem 1rem 0 3.75rem }
text { fill: var(--muted-foreground); font-size: .75rem; font-variant-numeric: tabular-nums }
polyline { vector-effect: non-scaling-stroke; stroke-linejoin: round }

.gridline { stroke: var(--border) }
.today { stroke: var(--muted-foreground); stroke-dasharray: 3 3 }
.today-label { fill: var(--foreground); font-weight: 600 }
.value-area { fill: var(--value-color); opacity: .1 }
.value-line { fill: none; stroke: var(--value-color); stroke-width: 2.5 }
.value-dot { fill: var(--value-color); stroke: var(--card); stroke-width: 2 }
.bills-area { fill: var(--billed-color); fill-opacity: .35; stroke: var(--billed-color); stroke-width: 1.5 }
.unbilled { stroke: var(--estimate-color); stroke-width: 10 }
