@import "stet/look";

@palette { color: #24467a; gray: warm }

/* The page is blue ink on paper. Wins and losses are teal and brick, which most color-blind people
   can tell apart. */
:root {
  --font-heading: "Iowan Old Style", "Palatino Linotype", Charter, Georgia, "Liberation Serif", serif;
  --font-size: 15px;
  --radius: 8px;
  --background: light-dark(#faf7f0, #161513);
  --win: light-dark(#0f7468, #58c7b6);
  --loss: light-dark(#b53a26, #f4907c);
}

main.flow { outline: none }
h1, h2, h3, p, legend, label, .rewrite small { overflow-wrap: anywhere }
.row-buttons { display: inline-flex }

h1 { font-size: clamp(1.75rem, 4vw, 2.4rem); letter-spacing: -0.01em }
h2, h3 { font-family: var(--font-heading) }
h2 { font-size: 1.45rem }
h3 { font-size: 1.2rem }
.brand { font-family: var(--font-heading); font-size: min(1.2rem, 4.2vw); white-space: nowrap }

/* A tablet's top bar has no room for the links' icons. */
@media (48rem < width < 62rem) { .shell > header nav svg { display: none } }

.ahead { color: var(--win) }
.behind { color: var(--loss) }

.panel {
  padding: 1.25rem;
  border: 1px solid var(--border);
  border-radius: var(--radius);
  background: var(--card);
}

/* The log's cells wrap and close up, so that the buttons at the end of a row stay in view. */
@media (48rem < width) {
  .round-log :is(th, td) {
    padding-inline: 0.4rem;
    font-size: clamp(0.85rem, 1.2vw, var(--font-size));
    white-space: normal;
  }

  .round-log td.wrap { width: 32%; min-width: 0; overflow-wrap: anywhere }

  /* A name widens its column only so far, and then a word in it is broken. */
  .round-log td:not(.wrap) > div { max-width: min(14vw, 16rem); overflow-wrap: break-word }
}

/* On a tablet, the short columns give their spare room to the arguments. They keep none for a sort
   arrow that isn't showing, and "They forfeited" takes two lines. */
@media (48rem < width < 68rem) {
  .round-log th:not([aria-sort]) .table-icon { display: none }
  .round-log td .badge { height: auto; white-space: normal }
  .round-log td.wrap { width: 25% }
}

td small { display: block; color: var(--muted-foreground) }

/* Forms. The buttons stay at the foot of the sheet, so they don't move as the form grows. */
dialog.form-sheet { width: min(38rem, 100vw); max-width: 100vw; padding: 0; overflow: hidden }
.form-sheet > form { display: flex; flex-direction: column; gap: 0; height: 100%; max-width: none }
.form-sheet h2 { margin: 0; padding: 1.1rem 1.5rem; border-bottom: 1px solid var(--border) }

.form-sheet footer {
  margin: 0;
  padding: 1rem 1.5rem;
  border-top: 1px solid var(--border);
  justify-content: end;
}

.form-sheet footer p { flex: 1 0 100%; margin: 0 }

/* Messages are drawn above an open form, so they move to one side of it. Where there's no room for
   that, they lie one on another in its title bar. #notices has Stet's own, as for full storage. */
:root:has(:modal) {
  .toasts { --toasts-inset: auto auto 1rem 1rem }
  #notices { inset: 0.25rem 0.5rem auto auto }
  .toasts, #notices { width: min(24rem, 100vw - 1rem); max-width: none }

  @media (width < 72rem) {
    .toasts { --toasts-inset: 0.25rem 0.5rem auto auto; display: grid; align-items: stretch }
    .toast { grid-area: 1 / 1; margin: 0 }
    .toast:first-child { z-index: 1 } /* It's the newest. */
    .toast:focus-within { z-index: 2 }
  }
}

/* Suggestions keep well in from the window's edges, so they can't be as wide as their field. */
.form-sheet .floating-panel > * { min-width: 11rem }

.fields {
  flex: 1;
  display: flex;
  flex-direction: column;
  gap: 1.1rem;
  padding: 1.25rem 1.5rem;
  overflow-y: auto;
}

.fields > * { margin: 0 }
.when { --column-width: 9rem; --gap: 0.75rem }
.met-picker { --gap: 0.4rem }
.chip > :first-child { flex: 1; white-space: normal; overflow-wrap: anywhere; text-align: start }
textarea.speech { min-height: 10rem }

.choice { display: flex; flex-flow: row wrap; gap: 0.4rem }

.choice label {
  position: relative;
  display: block;
  padding: 0.45rem 0.85rem;
  border: 1px solid var(--input);
  border-radius: 2rem;
  cursor: pointer;
}

.choice input {
  position: absolute;
  inset: 0;
  width: 100%;
  height: 100%;
  margin: 0;
  opacity: 0;
  cursor: pointer;
}

.choice label:hover { background: var(--muted) }

.choice label:has(:checked) {
  border-color: var(--primary);
  background: var(--primary);
  color: var(--primary-foreground);
}

.choice label:has(:focus-visible) { outline: 2px solid var(--ring); outline-offset: 2px }

/* A contrast theme takes away every background that isn't in one of its own colors. */
@media (forced-colors: active) {
  .choice label:has(:checked) {
    forced-color-adjust: none;
    border-color: Highlight;
    outline-color: CanvasText;
    background: Highlight;
    color: HighlightText;
  }

  .result-bars, .track, .dot {
    forced-color-adjust: none;
    --win: CanvasText;
    --loss: CanvasText;
    --input: CanvasText;
    --card: Canvas;
    --ring: Highlight;
  }
}

.answers-used { padding: 0.75rem 1rem 1rem; border-radius: var(--radius); background: var(--muted) }
.answers-used legend { float: left; margin: 0 }

/* An index card, with the red rule under its heading. */
.index-card {
  display: flex;
  flex-direction: column;
  gap: 0.8rem;
  padding: 0 1.25rem 1.25rem;
  border: 1px solid var(--border);
  border-radius: 4px;
  background: var(--card);
  box-shadow: 0 1px 2px #0001, 0 10px 24px -14px #0004;
}

.index-card > *, .index-card h2 { margin-block: 0 }

.index-card > header {
  display: flex;
  align-items: center;
  justify-content: space-between;
  gap: 0.6rem;
  margin-inline: -1.25rem;
  padding: 1rem 1.25rem 0.65rem;
  border-bottom: 2px solid var(--loss);
}

.caption { max-width: none; font-size: 0.875rem }
:is(h2, h3) > a { color: inherit; text-decoration: none }
:is(h2, h3) > a:hover { text-decoration: underline }
