text {
  text-anchor: middle;
  dominant-baseline: central;
  font-weight: 700;
}

.side-left { --side: var(--left) }
.side-right { --side: var(--right) }

.strip {
  fill: none;
  stroke: var(--side);
}

.ghost {
  fill: none;
  stroke: #222e42;
  stroke-width: 1.5;
}

.glow { fill: var(--side); stroke: var(--side); stroke-width: 1.5 }
.clamp { fill: var(--clamp, #34435a) }
.gate-number { fill: var(--on-clamp, #cfd9e8); font-size: 11.5px; font-weight: 600 }
.lean { fill: var(--on-clamp, #cfd9e8); font-size: 12px }
.bead circle { fill: var(--side); stroke: var(--felt); stroke-width: 1.5 }
.bead text { fill: var(--felt); font-size: 11px }

.spring-picture { --wire: #66799a }
.crossed { --wire: #9a74d8 }
.strained { --wire: var(--strain) }
.crossed.strained { --wire: #e6c6ff }
.coil { fill: none; stroke: var(--wire); stroke-linejoin: round }
.cross { fill: var(--felt); stroke: var(--wire); stroke-width: 1.6; stroke-linecap: round }

.pull {
  fill: var(--wire);
  font-size: 13px;
  stroke: var(--felt);
  stroke-width: 4;
  paint-order: stroke;
}

.glass { fill: #bfe6ff12; stroke: #bfe6ff55 }
.glint { stroke: #ffffff66; stroke-width: 1.5; stroke-linecap: round }

/* A phone draws the board at under half its size, so the numbers on it are enlarged. The
   sizes of the parts that hold them come from outline.stet. */
@media (width < 36rem) {
  .bead circle { r: var(--phone-r) }
  .bead text { font-size: 17px }
  .gate-number { font-size: 17px; translate: 0 0.5px }
  .head { x: var(--phone-x); y: var(--phone-y); width: var(--phone-width); height: var(--phone-height) }
  .pull { font-size: 20px }
}
