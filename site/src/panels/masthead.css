.masthead { grid-area: masthead; display: flex; align-items: center; gap: 0.25rem }
h1 { margin: 0 auto 0 0; font-size: 1.5rem }
h2 { outline: none }

/* On a narrow screen the buttons are icons, and keep their words for screen readers. */
@media (width < 56rem) {
  .masthead { gap: 0 }
  h1 { font-size: clamp(1rem, 4.2vw, 1.5rem); line-height: 1.1 }
  .masthead button { flex: none; padding-inline: 0.6rem }
  .masthead span { position: absolute; width: 1px; height: 1px; overflow: hidden; clip-path: inset(50%) }
}
