.board {
  display: block;
  width: 100%;
  user-select: none;
  touch-action: none;
}

.wood { fill: url(#wood) }
.felt { fill: var(--felt); stroke: #0008; stroke-width: 3 }
.peg { fill: #ffffff12 }
.screw { fill: #e8cf9a; stroke: #5c3a1c }
