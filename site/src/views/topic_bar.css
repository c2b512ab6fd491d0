.topic-bar { display: flex; align-items: center; gap: 0.75rem }
button { flex: none; margin-inline-start: auto }
button[aria-expanded="true"] :global(svg) { rotate: 180deg }
