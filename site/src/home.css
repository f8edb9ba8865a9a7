h1 { margin: 0; font-size: 2.2rem; line-height: 1.1; }
hgroup p { margin: 0.5rem 0 0; color: inherit; }
hgroup b { color: var(--post-red); }

.panel { display: grid; gap: 1rem; padding: 0; }

.rounds { margin: -0.5rem; padding: 0; list-style: none; }
.rounds li { margin: 0; }
.rounds button { display: flex; align-items: center; gap: 0.75rem; width: 100%; padding: 0.4rem 0.5rem; border-radius: 0.5rem; text-align: start; }
.rounds button:hover { background: var(--desk); }
.about { display: grid; flex: 1; line-height: 1.3; }

.ordinal { flex: none; width: 2rem; border-radius: 50%; background: #f5e2a4; font-weight: 700; line-height: 2rem; text-align: center; }
.ordinal.night { background: #1d2549; color: #ffd66b; }

@media (max-width: 50rem) { /* narrow */
  h1 { font-size: 1.75rem; }
}
