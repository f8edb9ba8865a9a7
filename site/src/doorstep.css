.doorstep {
  display: grid;
  gap: 0.5rem;
  padding: 0.75rem 1rem;
  border-radius: 0.75rem;
  background: var(--desk);
  animation: arrive 0.3s;
}

header { display: flex; flex-wrap: wrap; align-items: center; gap: 0 0.5rem; }
p { margin: 0; }
.remark, .gossip { font-family: var(--font-heading); font-size: 1.05rem; line-height: 1.35; }
.remark { font-weight: 700; }
.gap { font-size: 0.85rem; }
.gap b { color: var(--post-red); }

@media (max-width: 50rem) { /* narrow */
  .doorstep { gap: 0.25rem; padding: 0.5rem 0.75rem; }
  .remark, .gossip { font-size: 0.95rem; }
}

@media (max-width: 50rem) and (orientation: portrait) { /* stacked */
  .doorstep { gap: 0.1rem; padding: 0.25rem 0.5rem; line-height: 1.2; }
  header { font-size: 0.85rem; }
  header :global(.avatar) { display: none; }
  .remark, .gossip { line-height: 1.2; }
}

@media (max-height: 48rem) and (orientation: portrait) { /* short */
  .remark, .gossip { font-size: 0.875rem; }
  .gap { font-size: 0.8rem; }
}

.door-mark circle { fill: none; stroke: var(--post-red); stroke-width: 4; vector-effect: non-scaling-stroke; }
.door-mark path { fill: var(--post-red); }
