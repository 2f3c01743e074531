ul { display: grid; gap: 0.6rem; margin: 0; padding: 0; list-style: none }
li { display: grid; grid-template-columns: 3.75rem 1fr; align-items: center; gap: 0.75rem; margin: 0 }
svg { width: 100% }
p { margin: 0; line-height: 1.35; color: var(--muted-foreground) }
b { color: var(--foreground) }
