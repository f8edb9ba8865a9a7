.keys { display: flex; flex-wrap: wrap; align-items: center; gap: 0 0.6rem; margin: 0; }
.keys b { display: flex; align-items: center; gap: 0.3rem; color: var(--post-red); }
.keys span { font-size: 0.85rem; }

@media (max-width: 50rem) and (orientation: portrait) { /* stacked */
  .keys, .keys span { font-size: 0.8rem; line-height: 1.2; }
}

/* A forecast shows just where a click would cross: in the circle, and not on a door's number. */
.with-keys :global(.gate :is(rect, path)) { pointer-events: none; }
.with-keys :global(.gate circle) { pointer-events: fill; }
.with-keys :global(.numbers) { pointer-events: auto; }
