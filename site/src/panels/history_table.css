.to-left { color: var(--left) }
.to-right { color: var(--right) }

b.removed { color: var(--muted-foreground); font-weight: 400 }
b.removed::before { content: "×" / ""; margin-right: 0.15em; color: var(--foreground) }

/* The columns need all of the panel's width, to fit beside a scroll bar and the sidebar's. */
.snaps {
  flex: 1 1 0;
  min-height: 7rem;
  margin: 0 -0.5rem;
  padding: 0;
  scrollbar-width: thin;
  font-size: 0.8rem;
  --row-background: var(--card);
}

.snaps :global(th),
.snaps :global(td) {
  height: auto;
  padding: 0.25rem 0.3rem;
  font-size: inherit;
}

.snaps button { display: inline; min-height: 0; padding: 0; font: inherit }
.snaps :global(tr:has([aria-current=true])) { --row-background: #463a75 }

@media (width < 62rem) {
  .snaps { flex-basis: 16rem }
}
