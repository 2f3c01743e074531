/* It's the same height in the past as now, so that nothing moves from under the pointer. */
.timeline {
  display: grid;
  grid-template:
    "steps track track actions actions" 2.25rem
    "where note play play now" 2.5rem
    / 8.75rem minmax(0, 1fr) 2.5rem 5.25rem 6.25rem;
  align-items: center;
  gap: 0 0.5rem;
  margin: -0.4rem 3% 0;
  padding: 0.2rem 0.5rem;
  border-radius: 0.5rem;
  background: var(--card);
  outline: none;
  --mark: #8fa1bd;
  --thumb: 0.9rem;
}

.past { background: var(--past-felt); --mark: var(--past) }

.steps { grid-area: steps; display: flex }
.steps button { width: 2rem; min-width: 0 }
.actions { grid-area: actions; display: flex; justify-content: end; gap: 0.4rem }
.replay { min-width: 5.5rem }
.track { grid-area: track; position: relative }
.now { grid-area: now; justify-self: end }

.play-on { grid-area: play; justify-self: end; display: block; padding-block: 0.1rem; line-height: 1.1 }
.play-on small { display: block; font-size: 0.7rem; font-weight: 400 }

p { margin: 0; padding-left: 0.4rem }
.where { grid-area: where; font-size: 0.85rem; font-variant-numeric: tabular-nums; line-height: 1.15 }
.past .where { color: var(--past) }
.note { grid-area: note; font-size: 0.8rem; line-height: 1.15; color: var(--muted-foreground) }

/* The marks span the path of the thumb's middle. */
.track svg {
  position: absolute;
  inset: 30% auto auto calc(var(--thumb) / 2);
  width: calc(100% - var(--thumb));
  height: 40%;
  overflow: visible;
}

.stops { stroke: var(--mark); stroke-width: 2; vector-effect: non-scaling-stroke }

.slider {
  appearance: none;
  position: relative;
  display: block;
  width: 100%;
  height: 2rem;
  margin: 0;
  background: linear-gradient(#66799a 0 0) center / calc(100% - var(--thumb)) 2px no-repeat;
  cursor: ew-resize;
}

.slider:disabled { opacity: 0.35; cursor: not-allowed }
.slider::-webkit-slider-runnable-track { height: 1.3rem; background: none }
.slider::-moz-range-track, .slider::-moz-range-progress { background: none }

.slider::-webkit-slider-thumb {
  appearance: none;
  margin: 0;
  border: 0;
  box-shadow: none;
  width: var(--thumb);
  height: 1.3rem;
  border-radius: 0.3rem;
  background: var(--foreground);
}

.slider::-moz-range-thumb {
  width: var(--thumb);
  height: 1.3rem;
  border: 0;
  border-radius: 0.3rem;
  background: var(--foreground);
}

@container (width < 39rem) {
  .timeline {
    grid-template:
      "track track track" 2rem
      "steps actions actions" 2.25rem
      "where where now" 2.25rem
      "note note play" 2.5rem
      / auto minmax(0, 1fr) auto;
    column-gap: 0.25rem;
    padding-inline: 0.3rem;
  }
}
