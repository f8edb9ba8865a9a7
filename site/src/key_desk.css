.keys { display: flex; flex-wrap: wrap; align-items: center; gap: 0 0.6rem; margin: 0; }
.keys b { display: flex; align-items: center; gap: 0.3rem; color: var(--post-red); }
.keys span { font-size: 0.85rem; }
