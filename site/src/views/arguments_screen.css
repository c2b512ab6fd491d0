.row-link { font-weight: 600 }

.margin-bar {
  display: inline-grid;
  vertical-align: middle;
  grid-template-columns: clamp(5rem, 22vw, 18rem) 3.2rem;
  align-items: center;
  gap: 0.5rem;
}

.track {
  position: relative;
  height: 1.6rem;
  background: linear-gradient(var(--input), var(--input)) center / 1px 100% no-repeat;
  print-color-adjust: exact;
}

.short, .over { position: absolute; inset-block: 0.35rem }
.short { right: 50%; border-radius: 3px 0 0 3px; background: var(--loss) }
.over { left: 50%; border-radius: 0 3px 3px 0; background: var(--win) }

.not-met { display: flex; flex-direction: column; gap: 0.6rem; padding: 0; list-style: none }
.not-met li { margin: 0; overflow-wrap: anywhere }
