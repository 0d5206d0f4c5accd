@import "stet/look";

@palette { color: #17698f; gray: warm }

:root {
  --radius: 12px;
  --font-heading: "Iowan Old Style", "Palatino Linotype", Palatino, Georgia, "DejaVu Serif", serif;

  --sky: #cfe9f3;
  --bank: #7fab62;
  --bed: #e6d3a3;
  --hollow: #cfb880;
  --water: #45aede;
  --sea: #17698f;
  --sandbar: #ffd873;
  --sandbar-edge: #cf9d2e;
  --paper: #fffdf5;
  --stone: #3c4d5c;
  --ink: #22313c;
}

/* In dark mode, it's night. */
@media (prefers-color-scheme: dark) {
  :root {
    --sky: #101c38;
    --bank: #1c3b30;
    --bed: #7d7358;
    --hollow: #a39672;
    --water: #3590c9;
    --sea: #0f3556;
  }
}

body { margin: 0; background: var(--sky); }

.missing { background: #ffe6df; color: #932410; }
.left-over { background: #fff6d2; color: #574410; }

/* Toasts stand on the dock, or in an older browser keep clear of its usual height. */
.toasts { --toasts-inset: auto 1rem 11.5rem auto; }

@supports (bottom: anchor-size(--dock height)) {
  .toasts { --toasts-inset: auto 1rem calc(anchor-size(--dock height) + 4px) auto; }
}

/* A long link would widen them all, and take Undo off the screen. */
.toast { overflow-wrap: anywhere; }

/* Where there's room they stand side by side, so that they hide little of the map. The sizes here
   and below are phone_width and sideways_height in src/sizes.stet. */
@media (width >= 640px) or (height < 500px) {
  .toasts:popover-open {
    display: flex;
    flex-flow: row wrap-reverse;
    justify-content: end;
    align-items: flex-start;
    column-gap: 8px;
    width: max-content;
    max-width: calc(100vw - 2rem);
  }

  .toast { width: 21rem; }
}

@media (height < 500px) {
  .toast { gap: 4px; width: auto; padding: 4px 4px 4px 10px; font-size: 0.85rem; }
}

@media (prefers-reduced-motion: reduce) {
  *, ::after { animation: none !important; transition: none !important; }
}
