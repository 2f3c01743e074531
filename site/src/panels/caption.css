.caption { min-height: 4.6rem; padding-inline: 3% }
header { display: flex; align-items: baseline; justify-content: space-between; gap: 0.75rem }
h2 { margin: 0; font: 700 1.35rem var(--font-heading) }
p { margin: 0.15rem 0 0; font-size: 0.95rem; line-height: 1.35; color: #bcc6d6 }
.link { font-size: 0.85rem }
