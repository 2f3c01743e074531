.board {
  display: block;
  width: 100%;
  user-select: none;
  touch-action: none;
  cursor: grab;
}

.sliding { transition: translate 110ms ease-out }

.wood { fill: url(#wood) }
.felt { fill: var(--felt); stroke: #0008; stroke-width: 3 }
.peg { fill: #ffffff12 }
.screw { fill: #e8cf9a; stroke: #5c3a1c }

.gate { cursor: pointer; outline: none }
.reach { fill: transparent }
.gate:hover .reach { fill: #ffffff0d }
.gate:focus-visible .reach { stroke: var(--strain); stroke-width: 2 }

.finger { pointer-events: none; fill: #fff }

.finger text {
  fill: var(--felt);
  font-size: 12px;
  font-weight: 700;
  text-anchor: middle;
  dominant-baseline: central;
}

.ripple {
  opacity: 0;
  pointer-events: none;
  transform-box: fill-box;
  transform-origin: center;
  animation: ripple 600ms ease-out;
}

.to-left { fill: var(--left) }
.to-right { fill: var(--right) }

@keyframes ripple {
  from { opacity: 0.55; scale: 0.3 }
}

@media (prefers-reduced-motion: reduce) {
  .ripple { animation: none }
}
