text { font-size: 15px; font-weight: 600; text-anchor: middle; fill: #2d2a33; text-rendering: geometricPrecision; }
rect { fill: #fffdf6; }

.sign { animation: appear 0.3s; }
.sign rect { stroke: var(--shade); stroke-width: 2.5; }
.sign circle { fill: var(--shade); stroke: #fffdf6; stroke-width: 2.5; }
.sign .letter { font-size: 20px; font-weight: 700; fill: white; }

.door-number rect { stroke: #6b563f; }

@keyframes appear { from { opacity: 0; } }

.district-frame path { fill: none; stroke: light-dark(#2d2a33, #ffd66b); stroke-width: 2.5; }
.lantern { fill: #fff0b8; stroke: #ffd66b55; stroke-width: 20; }
