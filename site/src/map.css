.map { position: relative; overflow-x: clip; }
.map > svg { position: absolute; inset: 0; width: 100%; height: 100%; max-width: none; }

/* The sun and the clouds may rise behind the page's heading. */
svg { overflow: visible; pointer-events: none; }

path { fill: none; }
.bank path { stroke: var(--bank); }
.bank rect { fill: var(--bank); }
.bed path { stroke: var(--bed); }
.bed rect { fill: var(--bed); }
.water path { stroke: var(--water); }
.pond { fill: var(--bed); transition: fill 0.3s; }
.pond.filled { fill: var(--water); }

.water .ripples {
  stroke: #ffffffa0;
  stroke-width: 2;
  stroke-linecap: round;
  stroke-dasharray: 9 21 3 17;
  /* Moving dashes cost a repaint in each frame, so they come to rest after two minutes. */
  animation: ripple 1.5s linear 80;
}

@keyframes ripple { to { stroke-dashoffset: -50; } }
