.short-list {
  display: grid;
  grid-template-columns: repeat(auto-fill, minmax(min(19rem, 100%), 1fr));
  gap: 1.25rem;
  padding: 0;
  list-style: none;
}

.short-list > li { margin: 0 }

.place {
  flex: none;
  font-family: var(--font-heading);
  font-style: italic;
  color: var(--muted-foreground);
}

.cost strong { font-family: var(--font-heading); font-size: 2.6rem; line-height: 1 }

.short-list .next-step {
  display: flex;
  gap: 0.5rem;
  padding-top: 0.8rem;
  border-top: 1px dashed var(--border);
  color: var(--primary-text);
}

.next-step :global(svg) { flex: none; margin-top: 0.2em }
