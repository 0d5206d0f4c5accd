path { stroke: #7a5410; stroke-width: 1.4; stroke-linejoin: round; stroke-linecap: round; }
.body { fill: #ffd633; }
.beak { fill: #f2823a; }
.wing { fill: none; stroke: #d69d12; }
.eye { fill: #22313c; }

.bobbing { animation: bob 1.3s ease-in-out infinite alternate; }

@keyframes bob {
  from { rotate: -5deg; }
  to { rotate: 5deg; translate: 0 -2px; }
}
