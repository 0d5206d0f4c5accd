.chooser { width: min(56rem, 100vw - 1rem); max-width: none; }

header { display: flex; align-items: center; gap: 12px; }
h2, h3, p { margin: 0; }
h2 { flex: none; font: 700 1.4rem / 1.3 var(--font-heading); }
h3 { font: 700 1.05rem / 1.3 var(--font-heading); }
#tally { flex: 1; color: var(--muted-foreground); }

ol {
  display: grid;
  grid-template-columns: repeat(auto-fill, minmax(11rem, 1fr));
  gap: 8px;
  margin: 14px 0 20px;
  padding: 0;
  list-style: none;
}

li { margin: 0; }

.river {
  display: flex;
  justify-content: start;
  align-items: center;
  gap: 10px;
  width: 100%;
  height: 62px;
  padding: 6px 10px 6px 6px;
  border-radius: 12px;
  background: var(--muted);
  font-size: 0.92rem;
  font-weight: 600;
  line-height: 1.2;
  text-align: start;
  white-space: normal;
}

.river:hover { box-shadow: inset 0 0 0 2px var(--water); }
.river[aria-current="true"] { box-shadow: inset 0 0 0 2px #f2662f; }

/* An unfinished river's sketch is a dry bed, and a finished one's is full of water. */
svg { flex: none; width: 50px; height: 50px; padding: 4px; border-radius: 8px; background: var(--bank); color: #f6e8bf; }
.finished svg { background: #cdeefc; color: #1580b5; }
path { fill: none; stroke: currentColor; stroke-width: 34; stroke-linecap: round; }
circle { fill: currentColor; }

.beyond { display: grid; grid-template-columns: repeat(auto-fit, minmax(15rem, 1fr)); gap: 20px; }
section { display: grid; align-content: start; gap: 6px; }
section p { font-size: 0.88rem; }
section p:not(.danger) { color: var(--muted-foreground); }

form { display: flex; flex-direction: row; gap: 6px; }
input { flex: 1; min-width: 0; }

@media (width < 640px) {
  ol { grid-template-columns: 1fr 1fr; }
  .river { gap: 7px; font-size: 0.82rem; }
}
