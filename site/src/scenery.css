.sun { fill: light-dark(#ffd95e, #f1ecd2); stroke: light-dark(#ffe9a066, #f1ecd21f); stroke-width: 18; paint-order: stroke; }
.cloud { fill: light-dark(#fff, #2b3a5e); opacity: 0.92; animation: drift 26s ease-in-out infinite alternate; }
.far-hills { fill: light-dark(#a8cfc2, #1b3448); }
.hills { fill: light-dark(#bfdd97, #2f5946); }
.meadow { fill: light-dark(#b2d68a, #2a5240); }
.lowland { fill: light-dark(#a6cf7f, #254a3a); }

.shade { fill: rgb(20 60 20 / 0.14); }
.trunk { fill: light-dark(#8a6742, #44382f); }
.leaves { fill: light-dark(#6fae5c, #37694b); }
.glint { fill: light-dark(#84bf6b, #417857); }
.needles { fill: light-dark(#4e9468, #1a3d35); stroke: light-dark(#4e9468, #1a3d35); stroke-width: 2; stroke-linejoin: round; }
.wool { fill: light-dark(#fffdf5, #b9c3cc); }
.face { fill: light-dark(#4a4440, #16201f); }
.legs { stroke: light-dark(#4a4440, #16201f); stroke-width: 2.4; stroke-linecap: round; }
.grass { fill: none; stroke: light-dark(#7fb162, #3d6e52); stroke-width: 1.7; stroke-linecap: round; }
.daisy { fill: light-dark(#fffdf5, #a9b8bd); }
.poppy { fill: light-dark(#ec7b62, #d9c66f); }

.beach { fill: light-dark(#f6e8bf, #94886a); }
.rock { fill: light-dark(#8d979c, #48535e); }
.tower { fill: light-dark(#fffdf5, #cdd3da); }
.stripe { fill: #d4553f; }
.lamp { fill: #ffd95e; }

/* A wave is 120 pixels long, so moving by that much loops without a jump. */
.surf { fill: light-dark(#fff, #b8d3e4); animation: roll 17s linear infinite; }
.shallows { fill: var(--water); animation: roll 17s linear infinite; }
.deep { fill: var(--sea); animation: roll 11s linear infinite reverse; }

@keyframes roll { to { translate: 120px 0; } }
@keyframes drift { to { translate: 60px 0; } }
