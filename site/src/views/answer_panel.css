.answer > *, .version > *, h4 { margin-block: 0 }
h3 { flex: 1 }
.answer > header button { flex: none }

/* The versions stay side by side on a phone too, and scroll sideways if there are many. */
.versions {
  display: grid;
  grid: repeat(4, auto) / auto-flow minmax(min(15rem, 50%), 1fr);
  row-gap: 0.7rem;
  overflow-x: auto;
}

.version {
  display: grid;
  grid-row: span 4;
  grid-template: subgrid / minmax(0, 1fr);
  padding-inline: min(1.25rem, 2.5vw);
}

.version:first-child { padding-inline-start: 0 }
.version:last-child { padding-inline-end: 0 }
.version + .version { border-inline-start: 1px solid var(--border) }

.version > header {
  display: flex;
  flex-wrap: wrap;
  align-items: center;
  justify-content: space-between;
}

.version > header small { flex-basis: 100% }

.wording {
  max-width: 44rem;
  font-family: var(--font-heading);
  font-size: clamp(1rem, 2.5vw, 1.12rem);
  white-space: pre-wrap;
}
