.loose-spring { fill: none; stroke: var(--strain); stroke-width: 1.7; pointer-events: none }
.finger { pointer-events: none; fill: #fff }

.finger text {
  fill: var(--felt);
  font-size: 12px;
  font-weight: 700;
  text-anchor: middle;
  dominant-baseline: central;
}
