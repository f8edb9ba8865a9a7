@import "stet/look";

@palette { color: #c2362b; gray: warm }

:root { --font-size: 0.9375rem; --font-heading: "Iowan Old Style", "Palatino Linotype", Palatino, Georgia, serif; }

.game {
  --paper: light-dark(#fdf9ef, #1a1f3a);
  --desk: light-dark(#efe6d2, #0d1126);
  --ink: light-dark(#2d2a33, #ece8f5);
  --post-red: light-dark(#c2362b, #ff8a70);
  --post-blue: light-dark(#24519e, #8fb8ff);

  display: grid;
  grid-template: "desk map" 100dvh / 24rem 1fr;
  color: var(--ink);
}

.game.dark { --night-land: #1d2549; }

.desk {
  grid-area: desk;
  display: flex;
  flex-direction: column;
  gap: 1rem;
  padding: 1.25rem 1.5rem;
  overflow-y: auto;
  background: var(--paper);
  box-shadow: 0 0 1.5rem #0003;
  outline: none;
  z-index: 1;
}

.desk > * { flex: none; }

/* A live region has to stay on the page while it's empty, but shouldn't add a gap. */
.desk > [aria-live]:not(:has(*)) { position: absolute; }

@keyframes arrive { from { opacity: 0; translate: 0 0.5rem; } }

/* A quarter has the same color on the map, on its sign and in a postcode. */
.quarter-a { --tint: #f6cdbb; --shade: #b9472b; }
.quarter-b { --tint: #f5e2a4; --shade: #8f6800; }
.quarter-c { --tint: #c9e2b6; --shade: #35753f; }
.quarter-d { --tint: #c3d9ec; --shade: #33639f; }

/* These sheets know three kinds of screen. A media query can't take its sizes from a variable, so
   each use spells them out, and has the kind's name beside it.

   narrow   Up to 50rem (800px) wide. The desk is slimmer, and its padding and type are smaller.
   stacked  Narrow and upright, as a phone is held. The desk is a strip below the map.
   short    Upright, and up to 48rem (768px) high, so also stacked. A hint only just fits.

   `upright_screens` in helpers.tests and `windows` in forecast.tests lie on either side of each. */

@media (max-width: 50rem) { /* narrow */
  .game { grid-template-columns: 19rem 1fr; }
  .desk { gap: 0.5rem; padding: 0.5rem 1rem; }
}

@media (max-width: 50rem) and (orientation: portrait) { /* stacked */
  .game { grid-template: "map" min(100vw + 3rem, 56dvh) "desk" minmax(0, 1fr) / 100%; height: 100dvh; }
  .tally { font-size: 0.875rem; }
}

/* A short screen has no row to spare, so a round's heading takes the place of the map's scale. */
@media (max-height: 48rem) and (orientation: portrait) { /* short */
  .game { position: relative; }
  .game .desk > header { position: absolute; grid-area: map; inset: auto 8rem 0 0.5rem; height: 3rem; }
  .game:has(.desk > header) .controls > span { display: none; }
  .desk:has(.envelope, .keys) { gap: 0.2rem; padding: 0.25rem 0.5rem; }
}
