.help { width: min(33rem, 100vw - 1rem); max-width: none; }
h2 { margin: 0; font: 700 1.4rem / 1.3 var(--font-heading); outline: none; }
p { margin: 12px 0; color: inherit; }

.sum {
  display: flex;
  flex-wrap: wrap;
  justify-content: center;
  align-items: center;
  gap: 4px;
  padding: 12px 2px;
  border-radius: 12px;
  background: var(--sea);
  color: #fff;
}

ul { margin: -6px 0 12px; padding: 0; }
li { display: flex; gap: 8px; margin: 4px 0; }
li :global(svg) { flex: none; font-size: 1.35em; }

.word { display: flex; gap: 2px; }

b, .sandbar { color: var(--ink); font: 700 clamp(0.7rem, 3.1vw, 1.15rem) / 1.7 var(--font-heading); }
b { width: 1.45em; border-radius: 5px; background: var(--paper); text-align: center; }
.sandbar { padding: 0 0.5em; border-radius: 1em 1em 0.4em 0.4em; background: var(--sandbar); }

.missing, .left-over { padding: 0 0.5em; border-radius: 0.75em; white-space: nowrap; }
