.album { width: 62rem; }
.renamer { width: 26rem; }
header { display: flex; align-items: center; justify-content: space-between; gap: 1rem; }
h2 { margin: 0; }
h3 { margin: 1.2rem 0 0.4rem; color: #ffe2b3; font-size: 1rem; }

/* The name has all the room that the figures don't need, and goes under its sketch if that's little. */
.album :global(th:first-child) { width: 100%; }
.entry { display: flex; flex-wrap: wrap; align-items: center; gap: 0.2rem 0.75rem; padding-block: 0.2rem; }
.entry b { flex: 1 1 6rem; white-space: normal; overflow-wrap: anywhere; }
.sketch { flex: none; width: 6rem; height: 4rem; border-radius: 0.3rem; background: #143c48; }
path { fill: none; stroke: var(--tint); stroke-width: 1.5px; stroke-linecap: round; vector-effect: non-scaling-stroke; }
.fixture { --tint: #ffffff59; }
.actions { display: flex; align-items: center; justify-content: end; gap: 3px; }
