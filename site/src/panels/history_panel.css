.history { flex: 1; min-height: 19rem }

.to-left { color: var(--left) }
.to-right { color: var(--right) }

.chart { flex: none; width: 100%; max-height: 11rem }
.plot { fill: var(--felt) }
.dot { fill: currentColor }
.poke { stroke: #fff; stroke-width: 1.3 }
.dot.removed { fill: none }
.cross { stroke: currentColor; stroke-width: 1.2 }
.cursor { stroke: var(--past); stroke-opacity: 0.6 }
.viewed { fill: var(--past); fill-opacity: 0.55 }
text { fill: var(--muted-foreground); font-size: 10px }
text.end { text-anchor: end }

.key { margin: 0; font-size: 0.75rem }
.history:has(.key) { min-height: 20.75rem }
.history:has(.key + .key) { min-height: 22.5rem }
b.removed { color: var(--muted-foreground); font-weight: 400 }
b.removed::before { content: "×" / ""; margin-right: 0.15em; color: var(--foreground) }

/* The columns need all of the panel's width, to fit beside a scroll bar and the sidebar's. */
.snaps {
  flex: 1 1 0;
  min-height: 7rem;
  margin: 0 -0.5rem;
  padding: 0;
  scrollbar-width: thin;
  font-size: 0.8rem;
  --row-background: var(--card);
}

.snaps :global(th),
.snaps :global(td) {
  height: auto;
  padding: 0.25rem 0.3rem;
  font-size: inherit;
}

.snaps button { display: inline; min-height: 0; padding: 0; font: inherit }
.snaps :global(tr:has([aria-current=true])) { --row-background: #463a75 }

@media (width < 62rem) {
  .snaps { flex-basis: 16rem }
}
