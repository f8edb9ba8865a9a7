.trail { fill: none; stroke-width: 23; stroke-linecap: round; pointer-events: none; }
.walked { stroke: #1f6be0; }
.shortest { stroke: #e0329b; }
.preview { stroke: #ffe14d; stroke-width: 11; }

.marker { outline: none; }
.marker > :global(g) { transition: scale 0.15s; }
.marker:is(:hover, :focus-visible) > :global(g) { scale: var(--hover-scale); }
.marker:focus-visible { outline: 2px solid var(--ink); }

.pin rect { fill: #d42a1e; stroke: white; stroke-width: 3; }
.pin path { fill: none; stroke: #fffa; stroke-width: 1.5; }
.pin text { fill: white; font-size: 16px; font-weight: 700; text-anchor: middle; }
.pin.delivered rect { fill: #2c7a3d; }

.gate circle { fill: white; stroke: #5b3a1a; stroke-width: 1.5; }
.gate rect { fill: #f2ae3d; }
.gate path { stroke: #5b3a1a; stroke-width: 2; stroke-linecap: round; }
.gate.used rect { fill: #74abff; }

.carrier, .numbers { pointer-events: none; }
.halo { fill: #1f6be0; stroke: white; stroke-width: 3; }
.face { fill: #f0c49a; }
.cap { fill: #14224d; stroke: white; stroke-linejoin: round; }
.smile { fill: none; stroke: #2d2a33; stroke-width: 1.5; stroke-linecap: round; }
