.result-bars {
  display: flex;
  height: 5rem;
  background: linear-gradient(var(--input), var(--input)) center / 100% 1px no-repeat;
  print-color-adjust: exact;
}

.result-bars > span { position: relative; flex: 0 1 2rem }
.win, .loss { position: absolute; inset-inline: 0 20%; min-height: 2px }
.win { bottom: 50%; border-radius: 3px 3px 0 0; background: var(--win) }
.loss { top: 50%; border-radius: 0 0 3px 3px; background: var(--loss) }
