@import "stet/look";

@palette { color: #ffab40; gray: cool }

:root {
  --left: #5cc8e8;
  --right: #ffab40;
  --strain: #fff6d6;
  --felt: #131c2b;
  --knob: linear-gradient(#d8ac74, #96653a);
  --font-heading: "Iowan Old Style", "Palatino Linotype", Palatino, Georgia, serif;
}

.page {
  max-width: 100rem;
  margin-inline: auto;
  padding: 0.75rem 1.25rem;
}

.masthead h1 { font-size: 1.5rem }
