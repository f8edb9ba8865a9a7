.map { display: grid; grid-template: minmax(0, 1fr) 3rem / 100%; min-width: 0; min-height: 0; overflow: hidden; background: var(--desk); }

svg {
  width: 100%;
  height: 100%;
  cursor: pointer;
  touch-action: none;
  user-select: none;
  outline-offset: -3px;
}

svg:not(.using-keys:focus-visible) { outline: none; }

.controls {
  position: relative;
  display: flex;
  align-items: center;
  gap: 1.5rem;
  padding: 0 8rem 0 1rem;
  border-block: 1px solid var(--desk);
  background: var(--paper);
  font-size: 0.85rem;
}

.outskirts { fill: var(--desk); fill-rule: evenodd; fill-opacity: 0.82; }
.limits { fill: none; stroke: var(--ink); stroke-width: 2; }

.crosshair { display: none; stroke: var(--ink); stroke-width: 3; }
.using-keys:focus-visible .crosshair { display: inline; }
