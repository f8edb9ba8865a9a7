.map { position: relative; min-width: 0; min-height: 0; overflow: hidden; background: var(--desk); }

svg {
  position: absolute;
  inset: 0;
  width: 100%;
  height: 100%;
  cursor: pointer;
  touch-action: none;
  user-select: none;
  outline-offset: -3px;
}

svg:focus:not(:focus-visible) { outline: none; }

.outskirts { fill: var(--desk); fill-rule: evenodd; fill-opacity: 0.82; }
.limits { fill: none; stroke: var(--ink); stroke-width: 2; }

.crosshair { display: none; stroke: var(--ink); stroke-width: 3; }
svg:focus-visible .crosshair { display: inline; }
