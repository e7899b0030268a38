.chart { margin: 0; padding: .75rem 2rem 0 3.25rem }
svg { display: block; width: 100%; height: 14rem; overflow: visible }
text { fill: var(--muted-foreground); font-size: .75rem }
.y-tick { text-anchor: end; dominant-baseline: central }
.x-tick { text-anchor: middle }
.grid { stroke: var(--border) }

.series line { stroke: var(--series); stroke-width: 2.5; stroke-linecap: round }
.series.dashed line { stroke-dasharray: 5 7 }
.series circle { fill: var(--series); stroke: var(--card); stroke-width: 2 }
svg:has(.series:hover) .series:not(:hover) { opacity: .3 }

figcaption { --gap: .25rem 1rem; margin-block-start: 2.5rem; color: var(--foreground); font-size: .8125rem }
.key::before { content: ""; display: inline-block; width: 1.125rem; margin-inline-end: .375rem; border-top: 3px solid var(--series); vertical-align: middle }
.key.dashed::before { border-top-style: dashed }

.series-0 { --series: var(--chart-1) }
.series-1 { --series: var(--chart-2) }
.series-2 { --series: var(--chart-4) }
.series-3 { --series: var(--chart-5) }
.series-4 { --series: var(--chart-6) }
.series-5 { --series: var(--chart-7) }
.series-6 { --series: var(--chart-8) }
.series-7 { --series: var(--chart-3) }
