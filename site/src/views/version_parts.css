.version-record p {
  display: flex;
  flex-wrap: wrap;
  align-items: baseline;
  gap: 0 0.6rem;
  margin: 0;
}

.verdict { height: auto; white-space: normal }
.other-rounds { display: block; width: 100% }
.version-record strong { font-family: var(--font-heading); font-size: 2rem; line-height: 1.2 }
