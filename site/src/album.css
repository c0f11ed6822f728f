.album { width: 62rem; }
header { display: flex; align-items: center; justify-content: space-between; gap: 1rem; }
h2 { margin: 0; }
h3 { margin: 1.2rem 0 0.4rem; color: #ffe2b3; font-size: 1rem; }

.entry { display: flex; align-items: center; gap: 0.75rem; white-space: normal; overflow-wrap: anywhere; }
.sketch { flex: none; width: 6rem; height: 4rem; border-radius: 0.3rem; background: #143c48; }
path { fill: none; stroke: var(--tint); stroke-width: 1.5px; stroke-linecap: round; vector-effect: non-scaling-stroke; }
.fixture { --tint: #ffffff59; }
.actions { display: flex; align-items: center; justify-content: end; gap: 3px; }
