.envelope {
  padding: 0.7rem 0.9rem 0.9rem;
  border: 7px solid;
  border-image: repeating-linear-gradient(-45deg, #c2362b 0 10px, white 0 20px, #24519e 0 30px, white 0 40px) 7;
  background: #fffefa;
  color: #2d2a33;
  box-shadow: 0 3px 10px #0003;
  rotate: -1deg;
  animation: arrive 0.5s;
}

p { margin: 0; font-family: var(--font-heading); }
.recipient { font-size: 1.15rem; font-style: italic; }
.address { font-size: 1.6rem; font-weight: 700; line-height: 1.2; }

.stamp {
  float: right;
  display: grid;
  padding: 0.5rem 0.35rem;
  border: 3px dotted #fffefa;
  background: #c2362b;
  color: white;
  rotate: 4deg;
}

.smudge { display: inline-block; width: 3rem; height: 0.6rem; border-radius: 50%; background: #24519eaa; filter: blur(3px); }

.postcode { display: grid; grid-template-columns: repeat(8, 1fr); gap: 0.35rem; margin: 0.6rem 0 0; padding: 0; clear: both; list-style: none; }
li { margin: 0; border: 1.5px dashed var(--shade); border-radius: 0.3rem; color: var(--shade); font-weight: 700; line-height: 1.6; text-align: center; transition: background 0.2s; }

/* The border and the underline tell a lit letter where a theme takes its color away. */
.known { border-style: solid; background: var(--shade); color: white; text-decoration: underline 2px; }
.choosing { outline: 2.5px solid #2d2a33; outline-offset: 1px; }

@media (forced-colors: active) {
  .known { forced-color-adjust: none; border-color: Highlight; background: Highlight; color: HighlightText; }
  .choosing { outline-color: CanvasText; }
}

@media (max-width: 50rem) { /* narrow */
  .envelope { padding: 0.3rem 0.7rem 0.6rem; }
  .recipient { font-size: 1rem; }
  .address { font-size: 1.2rem; }
  .postcode { display: flex; gap: 0.15rem; margin-top: 0.3rem; font-size: 0.8rem; }
  li { flex: 0 1 2rem; }
}

@media (max-width: 50rem) and (orientation: portrait) { /* stacked */
  .envelope { display: flex; flex-wrap: wrap; align-items: baseline; gap: 0 0.4rem; padding: 0.1rem 0.4rem 0.3rem; border-width: 3px; line-height: 1.2; rotate: none; }
  .stamp { display: none; }
  .recipient, .care-of { font-size: 0.875rem; }
  .smudge { width: 1rem; }
  .address { font-size: 1.05rem; }
  .postcode { width: 100%; margin-top: 0.2rem; }
  li { line-height: 1.3; }
}
