.drawer {
  grid-area: drawer;
  display: flex;
  flex-wrap: wrap;
  align-items: center;
  justify-content: space-between;
  gap: 0.4rem 1rem;
  padding: 0.45rem 0.75rem;
  background: linear-gradient(#24160d, #3a2516 30%);
}

.utensils, .tools { display: flex; flex-wrap: wrap; align-items: center; gap: 3px; }

.utensil {
  display: grid;
  justify-content: center;
  justify-items: center;
  gap: 0.1rem;
  width: 4.1rem;
  padding: 0.3rem 0 0.2rem;
  border-radius: 0.5rem;
  background: #0004;
  font-size: 0.75rem;
  cursor: grab;
  touch-action: none;
}

.utensil:hover { background: #0008; }
.utensil svg { width: 3rem; height: 1.9rem; fill: var(--tint); }
line { stroke: var(--tint); stroke-width: 3px; stroke-linecap: round; vector-effect: non-scaling-stroke; }
.ramp svg, .spatula svg { rotate: 14deg; }
