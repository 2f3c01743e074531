.toolbar {
  display: flex;
  flex-wrap: wrap;
  align-items: center;
  gap: 0.25rem;
  padding-inline: 3%;
}

.hint {
  flex: 1 1 8rem;
  margin: 0 0 0 0.4rem;
  font-size: 0.8rem;
  line-height: 1.2;
  color: var(--muted-foreground);
}
