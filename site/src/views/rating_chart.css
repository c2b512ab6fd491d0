figure { margin-inline: 0 }

.plot {
  position: relative;
  height: 15rem;
  margin: 0.5rem 0.4rem 2.5rem 2.6rem;
  font-size: 0.8rem;
  color: var(--muted-foreground);
}

.stretches, svg { position: absolute; inset: 0; width: 100%; height: 100% }

.stretches { display: flex }
.stretches > div { position: relative; flex-basis: 0 }
.stretches > div:nth-child(even) { background: var(--muted) }

.stretches span {
  position: absolute;
  inset: calc(100% + 0.4rem) 2px auto;
  overflow: hidden;
  text-align: center;
  text-overflow: ellipsis;
  white-space: nowrap;
}

.grid-line { position: absolute; inset-inline: 0; border-top: 1px solid var(--border) }

.grid-line span {
  position: absolute;
  right: calc(100% + 0.5rem);
  translate: 0 -50%;
  white-space: nowrap;
}

line { stroke: var(--primary-text); stroke-width: 2; vector-effect: non-scaling-stroke }

.dot {
  position: absolute;
  width: clamp(8px, 1vw, 12px);
  aspect-ratio: 1;
  border: 2px solid var(--loss);
  border-radius: 50%;
  background: var(--card);
  translate: -50% -50%;
  print-color-adjust: exact;
}

.dot.win { border-color: var(--win); background: var(--win) }

/* A long season gets smaller dots, and loses the names that there's no room for. */
.crowded .dot { width: 6px; border-width: 1px }
.stretches > div { container-type: inline-size }
@container (width < 2.2rem) { .stretches span { display: none } }
