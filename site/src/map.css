.map { position: relative; overflow-x: clip; }
.map > svg { position: absolute; inset: 0; width: 100%; height: 100%; max-width: none; }

/* The sun and the clouds may rise behind the page's heading. */
svg { overflow: visible; pointer-events: none; }

path { fill: none; }
.bank path { stroke: var(--bank); }
.bank rect { fill: var(--bank); }
.bed path { stroke: var(--bed); }
.bed rect { fill: var(--bed); }
.water path { stroke: var(--water); }
.water rect { fill: var(--water); }
