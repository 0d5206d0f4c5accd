svg { display: inline-block; width: 1em; height: 1em; }

.shape { stroke: var(--paper); stroke-width: 1.4; stroke-linejoin: round; }
.sign { fill: none; stroke: #fff; stroke-width: 2.5; stroke-linecap: round; stroke-linejoin: round; }

.badge-dead_end .shape { fill: #b3301c; }
.badge-on_course .shape { fill: #1d7040; }
.badge-clash .shape { fill: #ffc233; stroke: var(--ink); }
.badge-clash .sign { stroke: var(--ink); }
