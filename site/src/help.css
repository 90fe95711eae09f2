ul { margin: 0; padding: 0; }
li { display: flex; gap: 0.4rem; align-items: center; margin: 0; }

.legend {
  display: flex;
  flex-wrap: wrap;
  gap: 0.2rem 0.9rem;
  justify-content: center;
  align-self: start;
  color: var(--muted-foreground);
  font-size: 0.78rem;
}

.apart { margin-inline-start: 1.25rem; }

i { flex: none; width: 0.8rem; height: 0.8rem; border-radius: 3px; }
.mark-tree { border-radius: 50%; background: #2f7040; }
.mark-clay { background: #c3b070; }
.mark-grass { background: #86b85f; }
.mark-mud { background: #84704a; }
.mark-shared { border: 1px solid #4a3d2a; border-radius: 50%; background: #ffc933; }
.mark-shelter { width: 1.4rem; background: linear-gradient(90deg, #4c7558, #86b85f); }
.mark-hazard { border: 2px solid white; border-radius: 50%; background: #ff4a3d; }
.mark-stake { border: 2px solid #14213d; background: #35d0ff; transform: rotate(45deg) scale(0.9); }
.mark-board, .mark-windbreak { width: 1.9rem; height: 0.65rem; border: 1px solid; border-radius: 1px; }

.mark-board {
  border-color: #5a3a1c;
  background: repeating-linear-gradient(90deg, #e8ae6b 0 3.5px, #5a3a1c 0 4.5px);
}

.mark-windbreak {
  border-color: #14213d;
  background: repeating-linear-gradient(90deg, #1f4fc4 0 20%, #fdfbf2 0 40%);
}

.mark-loose { flex: none; width: 1.4rem; border-radius: 3px; background: #5c8f4c; }
.mark-loose path { fill: none; stroke: #fffaea; stroke-width: 1.4; stroke-linecap: round; }

.controls { color: var(--muted-foreground); }
.for-touch { display: none; }

@media (pointer: coarse) {
  .for-mouse { display: none; }
  .for-touch { display: block; }
}

.rules { width: 48rem; max-width: calc(100vw - 1.5rem); }
h2 { outline: none; }

.topics {
  display: grid;
  grid-template-columns: repeat(auto-fit, minmax(16rem, 1fr));
  gap: 1rem 2rem;
}

section { display: grid; gap: 0.4rem; align-content: start; }
section :global(dl) { gap: 0; }

.gear { display: grid; gap: 0.4rem; }
.gear li, .marked { display: grid; grid-template-columns: 1.9rem 1fr; gap: 0.5rem; place-items: center; }

.taking-up, .keys { grid-column: 1 / -1; }
.keys :global(dl) { display: block; columns: 16rem; column-gap: 2rem; }
