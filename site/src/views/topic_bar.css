.topic-bar { display: flex; align-items: baseline; gap: 0.75rem }
label { display: flex; align-items: baseline; gap: 0.6rem; min-width: 0; overflow-wrap: normal }
select { width: auto; min-width: 0; max-width: 22rem; font-weight: 600; text-overflow: ellipsis }
small { flex: none; margin: 0 }
button { flex: none; align-self: center; margin-inline-start: auto }
button[aria-expanded="true"] :global(svg) { rotate: 180deg }
