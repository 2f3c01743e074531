.board {
  display: block;
  width: min(100%, max(100dvh - 21.5rem, 20rem) * 888 / 560);
  margin-inline: auto;
  user-select: none;
  touch-action: none;
  cursor: grab;
}

.sliding { transition: translate 110ms ease-out }

.wood { fill: none; stroke: url(#wood); stroke-width: 18 }
.felt { fill: var(--felt) }
.screw { fill: #e8cf9a; stroke: #5c3a1c }

.gate { cursor: pointer; outline: none }
.reach { fill: transparent }
.gate:hover .reach { fill: #ffffff08 }
.gate.selected { --clamp: #e9eef6; --on-clamp: var(--felt) }
.spring.selected :global(.coil) { stroke: #fff; filter: drop-shadow(0 0 4px #fff) }
.gate.first-end .reach { stroke: var(--strain); stroke-width: 2; stroke-dasharray: 5 4 }
.gate:focus-visible .reach { stroke: var(--strain); stroke-width: 2 }

.bolted { cursor: default }
.gate.covered { cursor: not-allowed }
.goal { fill: none; stroke: var(--placed); stroke-width: 2; stroke-dasharray: 3.5 3 }
.goal.placed { stroke-dasharray: none }

.tool-draw .felt, .tool-draw .gate, .tool-draw .spring { cursor: crosshair }
.tool-move .gate { cursor: move }
.past, .past .felt, .past .spring { cursor: default }
.past .gate { cursor: pointer }
.spotlight { fill: #c9b6ff40; stroke: var(--past); stroke-width: 3 }
.past .wood { stroke: #6f6590 }
.past .felt { fill: var(--past-felt) }
.past .screw { fill: var(--past); stroke: var(--past-felt) }
.invitation { fill: #66799a; font-size: 24px; text-anchor: middle; pointer-events: none }

.beckon { fill: none; stroke: #fff; stroke-width: 2; animation: beckon 1.4s ease-out 6 }

@keyframes beckon {
  to { r: 30px; stroke-opacity: 0 }
}

@media (prefers-reduced-motion: reduce) {
  .beckon { animation: none }
  .sliding { transition: none }
}

@media (width < 36rem) {
  .goal, .beckon { r: 16px }
}
