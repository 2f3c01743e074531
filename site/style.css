@import "stet/look";

@palette { color: #ffab40; gray: cool }

:root {
  --left: #5cc8e8;
  --right: #ffab40;
  --strain: #fff6d6;
  --placed: #7be3a0;
  --felt: #131c2b;
  --past: #c9b6ff;
  --past-felt: #211b36;
  --knob: linear-gradient(#d8ac74, #96653a);
  --font-heading: "Iowan Old Style", "Palatino Linotype", Palatino, Georgia, serif;
}

:root, body { background: #0b111b }

.page {
  --background: #0b111b;
  --card: #18222f;
  --popover: #1d2939;
  --secondary: #243144;
  --muted: #243144;
  --accent: #2c3b52;
  --border: #2a3648;
  display: grid;
  grid-template:
    "masthead masthead masthead" auto
    "shelf stage sidebar" 1fr
    / 11.25rem minmax(0, 1fr) 20rem;
  gap: 0.75rem;
  min-height: max(100dvh, 40rem);
  max-width: 110rem;
  margin-inline: auto;
  padding: 0.75rem 1rem;
  background: none;
}

.stage {
  grid-area: stage;
  container-type: inline-size;
  display: flex;
  flex-direction: column;
  gap: 0.6rem;
}

.sidebar {
  grid-area: sidebar;
  display: flex;
  flex-direction: column;
  gap: 0.75rem;
  overflow-y: auto;
}

.panel {
  display: flex;
  flex-direction: column;
  gap: 0.5rem;
  padding: 0.75rem;
  border: 1px solid var(--border);
  border-radius: 0.75rem;
  background: var(--card);
}

.panel > header { display: flex; align-items: center; justify-content: space-between }
.panel h2 { margin: 0; font-size: 1.1rem }

/* Only the stage can make the page outgrow the window, since a squeezed board would no longer be
   where the pointer finds it. The shelf and the sidebar scroll. */
@media (width >= 62rem) {
  .shelf, .sidebar { contain: size }
}

@media (width < 62rem) {
  .page {
    grid-template: "masthead" "shelf" "stage" "sidebar" / minmax(0, 1fr);
    min-height: 40rem;
    padding-inline: 0.5rem;
  }
}
