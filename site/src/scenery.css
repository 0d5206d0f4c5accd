.sun { fill: #ffd95e; stroke: #ffe9a066; stroke-width: 18; paint-order: stroke; }
.cloud { fill: #fff; opacity: 0.92; animation: drift 26s ease-in-out infinite alternate; }
.far-hills { fill: #a8cfc2; }
.hills { fill: #bfdd97; }
.meadow { fill: #b2d68a; }
.lowland { fill: #a6cf7f; }

.shade { fill: rgb(20 60 20 / 0.14); }
.trunk { fill: #8a6742; }
.leaves { fill: #6fae5c; }
.glint { fill: #84bf6b; }
.needles { fill: #4e9468; stroke: #4e9468; stroke-width: 2; stroke-linejoin: round; }
.wool { fill: #fffdf5; }
.face { fill: #4a4440; }
.legs { stroke: #4a4440; stroke-width: 2.4; stroke-linecap: round; }
.grass { fill: none; stroke: #7fb162; stroke-width: 1.7; stroke-linecap: round; }
.daisy { fill: #fffdf5; }
.poppy { fill: #ec7b62; }

.beach { fill: #f6e8bf; }
.rock { fill: #8d979c; }
.tower { fill: #fffdf5; }
.stripe { fill: #d4553f; }
.lamp { fill: #ffd95e; }

/* A wave is 120 pixels long, so moving by that much loops without a jump. */
.surf { fill: #fff; animation: roll 17s linear infinite; }
.shallows { fill: var(--water); animation: roll 17s linear infinite; }
.deep { fill: var(--sea); animation: roll 11s linear infinite reverse; }

@keyframes roll { to { translate: 120px 0; } }
@keyframes drift { to { translate: 60px 0; } }

@media (prefers-color-scheme: dark) {
  .sun { fill: #f1ecd2; stroke: #f1ecd21f; }
  .cloud { fill: #2b3a5e; }
  .far-hills { fill: #1b3448; }
  .hills { fill: #2f5946; }
  .meadow { fill: #2a5240; }
  .lowland { fill: #254a3a; }
  .trunk { fill: #44382f; }
  .leaves { fill: #37694b; }
  .glint { fill: #417857; }
  .needles { fill: #1a3d35; stroke: #1a3d35; }
  .wool { fill: #b9c3cc; }
  .face { fill: #16201f; }
  .legs { stroke: #16201f; }
  .grass { stroke: #3d6e52; }
  .daisy { fill: #a9b8bd; }
  .poppy { fill: #d9c66f; }
  .beach { fill: #94886a; }
  .rock { fill: #48535e; }
  .tower { fill: #cdd3da; }
  .surf { fill: #b8d3e4; }
}
