/* On a short window the map scrolls, and this stays in view. It grows upward, so that its last row
   of buttons keeps still. */
footer {
  position: sticky;
  bottom: 0;
  anchor-name: --dock;
  flex: 1 0 auto;
  display: flex;
  flex-direction: column;
  justify-content: end;
  align-items: center;
  gap: 8px;
  min-height: 112px;
  padding: 8px 10px 23px;
  background: var(--sea);
  color: #fff;
  text-align: center;
}

#advice { margin: 0; font-size: 1.06rem; text-wrap: balance; }
#advice strong { font: 700 1.3rem / 1.2 var(--font-heading); }

#other-words { margin: -6px 0 -1px; font-size: 0.85rem; line-height: 17px; text-wrap: balance; }
#other-words:empty { position: absolute; }

/* One line of other words fits in the dock's usual height, so a page that fitted still does. */
footer:has(#score) { padding-block: 6px 9px; }

/* That lowers the buttons by 14px. If Next river wraps to the row above, it stays above Hint's place. */
.controls:has(#score) { row-gap: 14px; }

.controls, .tray, .tools { display: flex; flex-wrap: wrap; justify-content: center; align-items: center; }
.tray { gap: 5px; }
.tools { gap: 6px; }

/* Check, Hint and Start over keep to the end of this, whatever comes before them. It's measured in
   vw from the left, so that a scroll bar doesn't move them either. */
.controls {
  --width: min(100vw - 36px, 70rem);
  align-self: start;
  justify-content: end;
  gap: 8px 18px;
  width: var(--width);
  margin-left: calc((100vw - var(--width)) / 2 - 10px);
}

/* Those buttons and this blank share what's spare, which puts the tray in the middle if it can be. */
.controls::before { content: ""; flex: 1; margin-right: -18px; }
.anchored { flex: 1; flex-wrap: nowrap; justify-content: end; align-self: end; }
.vacant button { visibility: hidden; }

button {
  height: 42px;
  border: 1px solid #ffffff45;
  background: #ffffff17;
  box-shadow: none;
  color: #fff;
}

button.icon { width: 42px; }
button:hover:enabled { background: #ffffff33; }
button:focus-visible { outline: 3px solid #fff; outline-offset: 2px; }
[tabindex="-1"] { outline: none; }

/* Those that don't fit wrap out of sight. The line lies in the dock's padding, and moves nothing. */
#dead-ends {
  position: absolute;
  inset: auto 10px 2px;
  display: flex;
  flex-wrap: wrap;
  justify-content: center;
  column-gap: 0.7em;
  height: 18px;
  margin: 0;
  overflow: clip;
  font-size: 0.85rem;
  line-height: 18px;
}

#dead-ends s { font-weight: 700; letter-spacing: 0.05em; text-decoration-color: #ff9c86; }

#score { margin: 0; }

#next {
  border: 0;
  background: var(--sandbar);
  color: var(--ink);
  font-weight: 700;
}

button.letter {
  display: grid;
  place-items: center;
  width: 40px;
  height: 44px;
  padding: 0;
  border: 0;
  border-radius: 9px;
  background: var(--paper);
  box-shadow: inset 0 -3px 0 rgb(0 0 0 / 0.15);
  color: var(--ink);
  font: 700 1.5rem / 1 var(--font-heading);
  touch-action: manipulation;
}

button.letter:hover:enabled { background: var(--sandbar); }
button.letter:disabled { opacity: 0.25; }

/* This is phone_width in sizes.stet. */
@media (width < 640px) {
  footer { min-height: 158px; }
  #advice { font-size: 0.95rem; }
  #advice strong { font-size: 1.1rem; }
  .tray, #score { flex-basis: 100%; }
  .tray { gap: 4px; }
  #score { margin-bottom: -6px; }
  .controls { column-gap: 6px; width: 100%; margin: 0; }
  .controls::before { content: none; }
  .anchored { flex: none; margin-right: max(0px, 100% - 50vw - 9rem); }
  button.letter { width: 36px; height: 42px; }
}

/* This saves the dock a row on a phone, whichever way it's held. */
@media (width < 800px) {
  .tools button:not(.icon) { padding-inline: 8px; }
  .tools button:not(.icon) :global(svg) { display: none; }
}
