.page { display: flex; flex-direction: column; min-height: 100dvh; background: var(--sky); outline: none; }

header {
  position: relative;
  z-index: 1;
  display: grid;
  grid-template: "title heading buttons" / 1fr auto 1fr;
  align-items: center;
  gap: 2px 20px;
  min-height: 78px;
  padding: 10px 22px 4px;
  color: #1d4459;
}

h1, h2, p { margin: 0; }
h1 { grid-area: title; font-size: 1.3rem; line-height: 1.1; white-space: nowrap; }
h1 span { display: block; color: #17769f; font-style: italic; }

.heading { grid-area: heading; text-align: center; }
h2 { font: 700 1.45rem / 1.3 var(--font-heading); }
.heading p { font-size: 0.97rem; line-height: 1.35; text-wrap: balance; }
[role="alert"] { color: #932410; }

nav { grid-area: buttons; display: flex; justify-content: end; gap: 6px; }
nav button { background: #ffffffa8; color: inherit; }
nav button:hover { background: #fff; }

/* This is wide_heading_width in sizes.stet, whose bars_height allows for the heading. */
@media (width < 900px) {
  header { grid-template: "title buttons" "heading heading" / 1fr auto; column-gap: 4px; padding: 8px 10px 4px; }
  h1 { font-size: 1rem; }
  h2 { font-size: 1.2rem; }
  .heading p { font-size: 0.88rem; }
}

@media (width < 360px) {
  nav button:first-child :global(svg) { display: none; }
}

@media (420px <= width < 900px) {
  h1 span { display: inline; }
}

/* On a phone held sideways the heading scrolls away as the river opens, but this has to be seen.
   The height is sideways_height in sizes.stet. */
@media (height < 500px) {
  header:has([role="alert"]) { padding-top: 2rem; }
  [role="alert"] { position: fixed; inset: 0 0 auto; padding: 3px 10px; background: var(--sky); }
}

@media (prefers-color-scheme: dark) {
  header { color: #e3edf7; }
  h1 span { color: #7cc6ee; }
  nav button { background: #ffffff1c; }
  nav button:hover { background: #ffffff38; }
  [role="alert"] { color: #ffb4a3; }
}
