.puzzle-bar {
  display: flex;
  align-items: center;
  justify-content: space-between;
  min-height: 2.25rem;
  margin-inline: 3%;
  padding-inline: 0.75rem 0.25rem;
  border-radius: 0.5rem;
  font-size: 0.9rem;
  background: var(--card);
  transition: background 300ms;
}

p { margin: 0 }
.solved { background: #17402b; color: var(--placed) }
