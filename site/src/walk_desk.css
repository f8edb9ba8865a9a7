.scores { display: grid; grid-template-columns: 1fr 1fr; gap: 0.5rem; margin: 0; padding: 0.6rem 0.9rem; border-radius: 0.75rem; background: var(--desk); }
.scores div { display: block; }
.scores dt { font-size: 0.8rem; }
.scores dd { margin: 0; font-size: 1.15rem; font-weight: 700; }
.yours { color: var(--post-blue); }

.bag { display: grid; gap: 0.35rem; margin: 0; padding: 0; list-style: none; }
.bag li { display: flex; gap: 0.6rem; margin: 0; }
.bag b { margin-left: auto; font-variant-numeric: tabular-nums; }
.tag { width: 1.9rem; border-radius: 0.25rem; background: #d42a1e; color: white; font-weight: 700; text-align: center; }
.delivered { color: var(--muted-foreground); }
.delivered .tag { background: #2c7a3d; }

.price { margin: 0; font-size: 0.85rem; }
.practice { margin: 0; color: var(--post-red); font-weight: 700; }

/* The tight forms leave room for a hint below them. */
@media (max-width: 50rem) and (orientation: portrait) { /* stacked */
  .scores.tight { display: flex; justify-content: space-between; padding: 0 0.5rem; }
  .scores.tight div { display: flex; align-items: baseline; gap: 0.4rem; }
  .scores.tight dd { font-size: 0.9rem; }
  .bag.tight { grid-auto-flow: column; grid-auto-columns: 1fr; gap: 0.25rem; font-size: 0.75rem; line-height: 1.15; }
  .bag.tight li { position: relative; flex-direction: column; justify-content: space-between; gap: 0; padding-left: 0.2rem; border-left: 2px solid #d42a1e; }
  .bag.tight b { margin: 0; }
  .bag.tight .tag { position: absolute; opacity: 0; }
  .bag.tight .delivered { border-color: #2c7a3d; text-decoration: line-through; }
  .row.tight :global(button) { min-height: 2.25rem; padding-block: 0; font-size: 0.875rem; }
  .practice.tight { font-size: 0.8rem; line-height: 1.2; }
}
