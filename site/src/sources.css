.source { stroke: #34454f; stroke-width: 1.8; stroke-linejoin: round; stroke-linecap: round; }

.white { fill: #fffefa; }
.cream { fill: #fbeccb; }
.steel { fill: #b4c2cb; }
.brass { fill: #edbb4e; }
.red { fill: #d9664d; }
.blue { fill: #5b92c6; }
.green { fill: #4aa392; }
.wood { fill: #b88d5c; }
.carrot { fill: #f29040; }
.coal { fill: #34454f; }
.window { fill: #cfe9f3; }
.bubble { fill: #ffffff88; stroke: #7db6d1; stroke-width: 1.2; }

.pipe, .handle { fill: none; stroke: #34454f; stroke-width: 4; }
.twig { fill: none; stroke: #8a6742; stroke-width: 2.4; }
.shine { fill: none; stroke: #c9e2ec; stroke-width: 3; }
.dots { stroke: #fffefa; stroke-width: 5; }
.buttons { stroke-width: 3.4; }
.rain { stroke: var(--water); stroke-width: 2.2; }

.trickle { stroke: var(--water); stroke-width: 6; }
.sparkle { stroke: #ffffffb0; stroke-width: 2; stroke-dasharray: 4 12; animation: fall 0.5s linear 240; }

@keyframes fall { to { stroke-dashoffset: -16; } }

@media (prefers-color-scheme: dark) {
  .window { fill: #ffd95e; }
  .pipe, .handle { stroke: #93a5b1; }
}
