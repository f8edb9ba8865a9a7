.fold { display: flex; align-items: center; gap: 0.9rem; margin: 0; }
svg { flex: none; width: 4.75rem; border-radius: 0.5rem; }
rect { fill: var(--tint); }
polyline { fill: none; stroke: #77727f; stroke-width: 8; }
circle { fill: var(--shade); }
text { fill: white; font-size: 15px; font-weight: 700; text-anchor: middle; }
figcaption { display: grid; margin: 0; color: inherit; font-size: 0.875rem; }
