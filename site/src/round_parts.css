header { display: flex; align-items: center; gap: 0.4rem; margin-left: -0.5rem; }
h1 { flex: 1; margin: 0; font-size: 1.5rem; }
p { margin: 0; }

.stars { color: light-dark(#968a70, #6874ad); white-space: nowrap; }
.earned { color: #dd9a0b; }

.result {
  display: grid;
  gap: 0.6rem;
  padding: 1rem;
  border: 2px solid var(--post-red);
  border-radius: 0.75rem;
  animation: arrive 0.5s;
}

.result h2 { display: flex; justify-content: space-between; margin: 0; font-size: 1.5rem; }

@media (max-height: 48rem) and (orientation: portrait) { /* short */
  header { gap: 0; font-size: 0.8rem; }
  h1 { font-size: 1rem; }
}
