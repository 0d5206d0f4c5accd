.pool {
  position: absolute;
  left: calc(50% + var(--x));
  top: var(--y);
  translate: -50% -50%;
}

.tiles { display: flex; border-radius: calc(var(--tile-width) * 0.26); }

.selected .tiles, .pool:focus-within .tiles {
  outline: 3px solid #f2662f;
  outline-offset: calc(var(--tile-width) * 0.07);
}

.tile {
  --gap: calc(var(--tile-width) * 0.045);
  position: relative;
  display: grid;
  place-items: center;
  width: calc(var(--tile-width) - 2 * var(--gap));
  height: var(--tile-height);
  margin-inline: var(--gap);
  border-radius: calc(var(--tile-width) * 0.2);
  background: var(--paper);
  box-shadow: inset 0 -3px 0 rgb(0 0 0 / 0.13);
  color: var(--ink);
  font: 700 calc(var(--tile-width) * 0.5 + 5px) / 1 var(--font-heading);
}

.tile.blank { background: var(--hollow); box-shadow: inset 0 2px 3px rgb(60 40 0 / 0.3); }
.fixed .tile { background: var(--stone); box-shadow: inset 0 -3px 0 rgb(0 0 0 / 0.3); color: #fff; }
.unknown .tile { color: #b3301c; }

.wet .tile { animation: hop 0.45s calc(var(--place) * 55ms) ease-out; }
.unknown .tiles { animation: shake 0.3s; }

@keyframes hop { 40% { translate: 0 -22%; } }
@keyframes shake { 25% { translate: -4px; } 75% { translate: 4px; } }

/* The real caret is hidden with its field, so the next tile draws one. */
.selected .next::after {
  content: "";
  position: absolute;
  inset: auto 22% 18%;
  height: 3px;
  border-radius: 2px;
  background: var(--ink);
  animation: blink 1.1s steps(1) infinite;
}

@keyframes blink { 60% { opacity: 0; } }

/* The field lies unseen over the tiles. At a smaller font size, a phone would zoom in on it. */
input {
  position: absolute;
  inset: -8px -6px;
  width: calc(100% + 12px);
  height: calc(100% + 16px);
  min-width: 0;
  max-width: none;
  opacity: 0;
  font-size: 16px;
  cursor: pointer;
  scroll-margin-block: 6rem 11rem;
}

/* A junction has its sandbar above and its notes below, so its mark goes beside it. */
.mark {
  position: absolute;
  right: calc(100% + 2px);
  top: -0.35em;
  display: flex;
  margin: 0;
  font-size: clamp(15px, var(--tile-width) * 0.72, 28px);
  pointer-events: none;
}

/* A spring's neighbor may be too close for that. */
.spring .mark { inset: auto calc(100% - 0.55em) 100% auto; }

.sandbar {
  position: absolute;
  left: 50%;
  bottom: calc(100% + var(--tile-height) * 0.15 + 1px);
  translate: -50%;
  margin: 0;
  padding: 0.42em 0.62em 0.22em;
  border-radius: 55% 60% 30% 26% / 85% 90% 22% 24%;
  background: var(--sandbar);
  box-shadow: 0 0 0 2px var(--sandbar-edge);
  color: #4d3305;
  font: 700 calc(var(--tile-width) * 0.2 + 10px) / 1 var(--font-heading);
  white-space: nowrap;
}

.notes {
  position: absolute;
  left: 50%;
  top: calc(100% + var(--tile-height) * 0.15 + 4px);
  translate: -50%;
  display: flex;
  flex-wrap: wrap;
  justify-content: center;
  gap: 2px 4px;
  width: calc(var(--room) - 4px);
  font-size: calc(var(--tile-width) * 0.08 + 10px);
  line-height: 1.45;
  text-align: center;
  pointer-events: none;
}

.notes p { margin: 0; padding: 0 0.6em; border-radius: 0.75em; }
