.to-left { color: var(--left) }
.to-right { color: var(--right) }

.chart { flex: none; width: 100%; max-height: 11rem }
.plot { fill: var(--felt) }
.dot { fill: currentColor }
.poke { stroke: #fff; stroke-width: 1.3 }
.dot.removed { fill: none }
.cross { stroke: currentColor; stroke-width: 1.2 }
.cursor { stroke: var(--past); stroke-opacity: 0.6 }
.viewed { fill: var(--past); fill-opacity: 0.55 }
text { fill: var(--muted-foreground); font-size: 10px }
text.end { text-anchor: end }
