.lookup { display: grid; grid-template-columns: 1fr auto; align-items: end; gap: 0.5rem; }
.lookup button { align-self: end; }
.lookup p { grid-column: 1 / -1; }
.row { --gap: 0.4rem; }
#answer, #lookup { scroll-margin: 0.5rem; }
