/* The cells wrap and close up, so that the button at the end of a row stays in view on a tablet. */
@media (48rem < width) {
  .opposition :global(td.wrap) { min-width: 8rem; overflow-wrap: anywhere }
}

@media (48rem < width < 62rem) {
  .opposition :global(:is(th, td):not(:first-child, :last-child)) { padding-inline: 0.25rem }
  .opposition :global(:is(th, th button)) { height: auto; white-space: normal }
  .opposition :global(th button) { text-align: inherit }
}
