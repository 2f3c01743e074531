.shelf {
  grid-area: shelf;
  display: flex;
  flex-direction: column;
  gap: 2px;
  padding: 2px;
  overflow: auto;
}

h2 {
  margin: 0.7rem 0.35rem 0.15rem;
  font: 600 0.7rem var(--font-sans);
  letter-spacing: 0.08em;
  text-transform: uppercase;
  color: var(--muted-foreground);
}

h2:first-child { margin-top: 0.2rem }

button {
  flex: none;
  display: flex;
  align-items: center;
  justify-content: start;
  position: relative;
  gap: 0.5rem;
  padding: 0.3rem 0.35rem;
  border-radius: 0.5rem;
  font-size: 0.85rem;
  text-align: start;
  white-space: nowrap;
  color: var(--muted-foreground);
  --dot: var(--left);
}

button:hover { background: var(--card); color: var(--foreground) }
button[aria-current=true] { background: var(--secondary); color: var(--foreground); --dot: var(--right) }

svg { flex: none; width: 2.75rem; height: 1.8rem; border-radius: 0.25rem; background: var(--felt) }
.tick {
  position: absolute;
  inset: 0.1rem auto auto 2.4rem;
  width: 1rem;
  border-radius: 50%;
  font-size: 0.7rem;
  line-height: 1rem;
  text-align: center;
  background: var(--placed);
  color: var(--felt);
}

.lines { stroke: #66799a; stroke-width: 14 }
.blank { stroke: var(--dot); stroke-width: 36 }
.dots { stroke: var(--dot); stroke-width: 46; stroke-linecap: round }

@media (height < 46rem) and (width >= 62rem) {
  button { min-height: 0; padding-block: 0.15rem }
  svg { height: 1.6rem }
}

@media (width < 62rem) {
  .shelf { flex-direction: row; align-items: center; padding-bottom: 0.4rem }
  h2, h2:first-child { margin: 0 0.5rem; white-space: nowrap }
}
