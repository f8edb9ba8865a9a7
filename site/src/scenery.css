.land { fill: var(--night-land, var(--tint)); }

.hedges, .curb, .street, .arrows {
  fill: none;
  stroke-linecap: round;
  stroke-linejoin: round;
}

.hedges { stroke: light-dark(#6fa064, #1f4a4c); }
.curb { stroke: light-dark(#fffaf0, #0d1228); }
.street { stroke: light-dark(#77727f, #a9a9c8); }
.arrows { stroke: light-dark(#fffaf0, #1a2142); stroke-width: 3.5; }

.red-specks { fill: light-dark(#c2593c77, #ffd66b99); }
.pale-specks { fill: light-dark(#ffffffcc, #6874ad77); }
.trees { fill: light-dark(#8dba78, #1f4a4c); }
.shadow { fill: #0002; }
.walls { fill: light-dark(#fff3da, #46507e); stroke: light-dark(#6b563f, #0d1228); stroke-width: 1.5; }
.roof-cottage { fill: light-dark(#c2593c, #7b5272); }
.roof-gabled { fill: light-dark(#7d4a35, #8a6f7e); }
.roof-townhouse { fill: light-dark(#4b5d7a, #6874ad); }
.windows { fill: light-dark(#7fb0c9, #ffd66b); }
.doors { fill: light-dark(#6b563f, #151a36); }
