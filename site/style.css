@import "stet/look";

@palette { color: #24467a; gray: warm }

/* The page is blue ink on paper. Wins and losses are teal and brick, which most color-blind people
   can tell apart. */
:root {
  --font-heading: "Iowan Old Style", "Palatino Linotype", Charter, Georgia, "Liberation Serif", serif;
  --font-size: 15px;
  --radius: 8px;
  --paper: light-dark(#faf7f0, #161513);
  --win: light-dark(#0f7468, #58c7b6);
  --loss: light-dark(#b53a26, #f4907c);
}

body { background: var(--paper) }
main.flow { max-width: 74rem; outline: none }

h1 { font-size: clamp(1.75rem, 4vw, 2.4rem); letter-spacing: -0.01em }
h2 { font-size: 1.45rem }
h3 { font-size: 1.2rem }
.brand { font-family: var(--font-heading); font-size: 1.2rem }

.ahead { color: var(--win) }
.behind { color: var(--loss) }

.panel {
  padding: 1.25rem;
  border: 1px solid var(--border);
  border-radius: var(--radius);
  background: var(--card);
}

td small { display: block; color: var(--muted-foreground) }
