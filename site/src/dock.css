/* Hint has to keep its place whatever else the dock shows, as dock_layout.tests checks. So the dock
   grows upward from its last row, and Hint is near the end of that row. The lengths that this
   depends on are named here, and the rest are worked out from them. */
footer {
  --line-gap: 8px;
  --group-gap: 18px;
  --side-padding: 10px;

  /* The list of dead ends lies in the padding below the buttons, so it moves nothing. */
  --dead-ends-height: 18px;
  --bottom-padding: calc(var(--dead-ends-height) + 5px);

  /* A finished river has no such list, so its buttons drop this far to make room for the other
     words. */
  --finished-drop: 14px;

  /* On a short window the map scrolls, and this stays in view. */
  position: sticky;
  bottom: 0;

  /* This is for style.css, which stands the notices on the dock. */
  anchor-name: --dock;

  flex: 1 0 auto;
  display: flex;
  flex-direction: column;
  justify-content: end;
  align-items: center;
  gap: var(--line-gap);
  min-height: 112px;
  padding: 8px var(--side-padding) var(--bottom-padding);
  background: var(--sea);
  color: #fff;
  text-align: center;
}

#advice { margin: 0; font-size: 1.06rem; text-wrap: balance; }
#advice strong { font: 700 1.3rem / 1.2 var(--font-heading); }

/* One line of other words fits in the dock's usual height, so a page that fitted still does. For
   that it has just 2px above it and 7px below, and the finished dock has less padding. */
#other-words {
  margin: calc(2px - var(--line-gap)) 0 calc(7px - var(--line-gap));
  font-size: 0.85rem;
  line-height: 17px;
  text-wrap: balance;
}

#other-words:empty { position: absolute; }
footer:has(#score) { padding-block: 6px calc(var(--bottom-padding) - var(--finished-drop)); }

/* If Next river wraps to the row above, this keeps it from dropping into Hint's place. */
.controls:has(#score) { row-gap: var(--finished-drop); }

.controls, .tray, .tools { display: flex; flex-wrap: wrap; justify-content: center; align-items: center; }
.tray { gap: 5px; }
.tools { gap: 6px; }

/* Check, Hint and Start over keep to the end of this, whatever comes before them. It's measured in
   vw from the left, so that a scroll bar doesn't move them either. */
.controls {
  --room-for-scroll-bar: 18px;
  --width: min(100vw - 2 * var(--room-for-scroll-bar), 70rem);
  align-self: start;
  justify-content: end;
  gap: var(--line-gap) var(--group-gap);
  width: var(--width);
  margin-left: calc((100vw - var(--width)) / 2 - var(--side-padding));
}

/* Those buttons and this blank share what's spare, which puts the tray in the middle if it can be.
   The blank has no gap after it. */
.controls::before { content: ""; flex: 1; margin-right: calc(-1 * var(--group-gap)); }
.steady { flex: 1; flex-wrap: nowrap; justify-content: end; align-self: end; }
.vacant button { visibility: hidden; }

button {
  height: 42px;
  border: 1px solid #ffffff45;
  background: #ffffff17;
  box-shadow: none;
  color: #fff;
}

button.icon { width: 42px; }
button:hover:enabled { background: #ffffff33; }
button:focus-visible { outline: 3px solid #fff; outline-offset: 2px; }
[tabindex="-1"] { outline: none; }

/* Those that don't fit wrap out of sight. */
#dead-ends {
  position: absolute;
  inset: auto var(--side-padding) 2px;
  display: flex;
  flex-wrap: wrap;
  justify-content: center;
  column-gap: 0.7em;
  height: var(--dead-ends-height);
  margin: 0;
  overflow: clip;
  font-size: 0.85rem;
  line-height: var(--dead-ends-height);
}

#dead-ends s { font-weight: 700; letter-spacing: 0.05em; text-decoration-color: #ff9c86; }

#score { margin: 0; }

#next {
  border: 0;
  background: var(--sandbar);
  color: var(--ink);
  font-weight: 700;
}

button.letter {
  display: grid;
  place-items: center;
  width: 40px;
  height: 44px;
  padding: 0;
  border: 0;
  border-radius: 9px;
  background: var(--paper);
  box-shadow: inset 0 -3px 0 rgb(0 0 0 / 0.15);
  color: var(--ink);
  font: 700 1.5rem / 1 var(--font-heading);
  touch-action: manipulation;
}

button.letter:hover:enabled { background: var(--sandbar); }
button.letter:disabled { opacity: 0.25; }

/* This is phone_width in sizes.stet. */
@media (width < 640px) {
  footer { min-height: 158px; }
  #advice { font-size: 0.95rem; }
  #advice strong { font-size: 1.1rem; }
  .tray, #score { flex-basis: 100%; }
  .tray { gap: 4px; }
  button.letter { width: 36px; height: 42px; }
  .controls { column-gap: 6px; width: 100%; margin: 0; }
  .controls::before { content: none; }

  /* The score has a row to itself, and needs only the usual gap below it. */
  #score { margin-bottom: calc(var(--line-gap) - var(--finished-drop)); }

  /* The row ends where it would if all five buttons were there and centered, or else at the dock's
     edge. That's measured from the left too, and the margin is whatever lies beyond it. */
  .steady {
    --half-of-five-buttons: 9rem;
    --row-end: calc(50vw + var(--half-of-five-buttons));
    flex: none;
    margin-right: max(0px, 100% - var(--row-end));
  }
}

/* This saves the dock a row on a phone, whichever way it's held. */
@media (width < 800px) {
  .tools button:not(.icon) { padding-inline: 8px; }
  .tools button:not(.icon) :global(svg) { display: none; }
}
