@import "stet/look";

@palette { color: #17698f; gray: warm }

/* Each color of the landscape is given by day, and then by night. */
:root {
  --radius: 12px;
  --font-heading: "Iowan Old Style", "Palatino Linotype", Palatino, Georgia, "DejaVu Serif", serif;

  --sky: light-dark(#cfe9f3, #101c38);
  --bank: light-dark(#7fab62, #1c3b30);
  --bed: light-dark(#e6d3a3, #7d7358);
  --hollow: light-dark(#cfb880, #a39672);
  --water: light-dark(#45aede, #3590c9);
  --sea: light-dark(#17698f, #0f3556);
  --sandbar: #ffd873;
  --sandbar-edge: #cf9d2e;
  --paper: #fffdf5;
  --stone: #3c4d5c;
  --ink: #22313c;
}

body { margin: 0; background: var(--sky); }

@media (prefers-reduced-motion: reduce) {
  *, ::after { animation: none !important; transition: none !important; }
}
