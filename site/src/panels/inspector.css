.inspector { flex: none; min-height: 15.5rem; font-size: 0.85rem }
h2 { flex: 1 }
p { margin: 0 }
.note { color: var(--muted-foreground); font-size: 0.8rem; line-height: 1.3 }

.setting {
  display: grid;
  grid-template-columns: 3.75rem minmax(0, 1fr) 4.5rem;
  align-items: center;
  gap: 0.5rem;
}

.slider { width: 100%; height: 1.4rem; min-height: 0 }
output { text-align: end; white-space: nowrap; font-variant-numeric: tabular-nums }

.to-left { --side: var(--left) }
.to-right { --side: var(--right) }

.bar { position: relative; height: 0.6rem; margin-block: 0.2rem 0.4rem; border-radius: 0.3rem; background: var(--felt) }
.bar::after { content: ""; position: absolute; inset: -3px auto -3px 75%; border-left: 2px solid #fff }
.filled { height: 100%; border-radius: inherit; background: var(--side); transition: width 80ms }

.buttons, .joined { display: flex; flex-wrap: wrap; gap: 0.3rem }
