.welcome {
  display: flex;
  flex-wrap: wrap;
  align-items: center;
  gap: 2.5rem 4rem;
  padding-block: clamp(0.5rem, 5vw, 4rem);
}

.pitch { flex: 3 1 22rem; --gap: 1.4rem }
.pitch h1 { font-size: clamp(2.3rem, 5.5vw, 3.9rem); line-height: 1.04 }
.pitch p { max-width: 33rem; font-size: 1.15rem; color: var(--muted-foreground) }

.examples { flex: 2 1 18rem; display: grid; gap: 1rem }
.examples h2 { font-size: 1.25rem }
.examples article:first-child { rotate: -2deg; margin-inline-end: 1.5rem }
.examples article:last-child { rotate: 1.5deg; margin-inline-start: 1.5rem }

.steps {
  display: grid;
  grid-template-columns: repeat(auto-fit, minmax(12rem, 1fr));
  gap: 2rem;
  padding: 0;
  list-style: none;
  color: var(--muted-foreground);
}

.steps li { margin: 0; padding-top: 1rem; border-top: 2px solid var(--foreground) }
.steps h2 { margin-bottom: 0.35rem; font-size: 1.25rem; color: var(--foreground) }
.steps h2::before { content: counter(list-item) ". "; color: var(--loss) }

.sample-notice {
  display: flex;
  flex-wrap: wrap;
  align-items: center;
  justify-content: space-between;
  gap: 0.5rem;
  padding: 0.5rem 1rem;
  border-radius: var(--radius);
  background: var(--selected);
}
