.rainbow { opacity: 0.6; }
.rainbow path { fill: none; stroke-dasharray: 1 2; animation: arch 1.6s ease-out; }

.surfacing { animation: surface 1.1s ease-out; }
.body { fill: #4a6491; stroke: #2b3d5e; stroke-width: 1.6; stroke-linejoin: round; }
.eye { fill: #fff; }
.smile { fill: none; stroke: #fff; stroke-width: 1.8; stroke-linecap: round; }

.spout {
  fill: none;
  stroke: #fff;
  stroke-width: 3;
  stroke-linecap: round;
  transform-origin: 16px -40px;
  animation: blow 1.2s ease-in-out infinite alternate;
}

@keyframes arch { from { stroke-dashoffset: 1; } }
@keyframes surface { from { translate: 0 8px; scale: 1 0; } }
@keyframes blow { from { scale: 0.45; } }
