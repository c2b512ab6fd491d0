.rewrites {
  display: grid;
  grid-template-columns: repeat(auto-fill, minmax(min(26rem, 100%), 1fr));
  gap: 1.25rem;
}

.rewrite {
  display: grid;
  grid-template-columns: repeat(2, minmax(0, 1fr));
  align-content: start;
  gap: 1rem 1.5rem;
}

.rewrite > header {
  grid-column: 1 / -1;
  display: flex;
  flex-wrap: wrap;
  align-items: start;
  justify-content: space-between;
  gap: 0.5rem;
}

.rewrite > *, h3, h4 { margin: 0 }
h4 { font-size: 0.875rem; font-weight: 500; color: var(--muted-foreground) }
