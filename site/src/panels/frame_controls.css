.frame-controls {
  display: grid;
  grid-template-columns: auto 1fr auto;
  align-items: center;
  gap: 0.5rem 1rem;
  padding-inline: 3%;
}

.slider {
  appearance: none;
  display: block;
  width: 100%;
  height: 1.5rem;
  background: linear-gradient(90deg, var(--left), #34435a 50%, var(--right)) center / 100% 4px no-repeat;
  cursor: ew-resize;
}

.slider:disabled { opacity: 0.35; cursor: not-allowed }
.slider::-webkit-slider-runnable-track { height: 1.2rem; background: none }
.slider::-moz-range-track, .slider::-moz-range-progress { background: none }

.slider::-webkit-slider-thumb {
  appearance: none;
  margin: 0;
  border: 0;
  box-shadow: none;
  width: 2rem;
  height: 1.2rem;
  border-radius: 0.4rem;
  background: var(--knob);
}

.slider::-moz-range-thumb {
  width: 2rem;
  height: 1.2rem;
  border: 0;
  border-radius: 0.4rem;
  background: var(--knob);
}

.readings {
  display: grid;
  grid-template-columns: 1fr auto 1fr;
  gap: 0.75rem;
  font-size: 0.8rem;
  font-variant-numeric: tabular-nums;
  color: var(--muted-foreground);
}

.on-left { color: var(--left) }
.on-right { color: var(--right); text-align: end }

/* The stage is narrow on a phone, and also where the shelf and the sidebar only just fit beside it. */
@container (width < 39rem) {
  .frame-controls { grid-template-columns: 1fr 1fr }
  .handle { grid-area: 1 / span 2 }
}
