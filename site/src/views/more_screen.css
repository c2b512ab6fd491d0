.method {
  display: grid;
  grid-template-columns: repeat(auto-fill, minmax(min(19rem, 100%), 1fr));
  gap: 1.75rem 2.5rem;
}

.method :is(h3, p) { margin: 0.3rem 0 0 }
