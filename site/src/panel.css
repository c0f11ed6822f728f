aside { grid-area: panel; display: flex; flex-direction: column; gap: 1.4rem; padding: 1.1rem 1rem; overflow-y: auto; }
section { display: grid; gap: 0.55rem; }
h1, h2, p, dl, dd, ol { margin: 0; padding: 0; }
h1 { color: #ffe2b3; font-size: 1.4rem; font-style: italic; }
h2 { color: var(--muted-foreground); font: 600 0.7rem var(--font-sans); letter-spacing: 0.09em; text-transform: uppercase; }

.choices { display: flex; gap: 3px; }
.choices button { flex: auto; gap: 0.3rem; padding-inline: 0.3rem; font-size: 0.8rem; }

.marble { width: 0.75rem; height: 0.75rem; border-radius: 50%; background: radial-gradient(circle at 35% 30%, white, var(--tint) 45%, #222 110%); }
.glass { --tint: #22c3f5; }
.wood { --tint: #d9893a; }
.steel { --tint: #aab0b8; }

.on-run { --tint: #5fd4f0; }
.in-lift { --tint: #f3c17a; }
.in-tray { --tint: #ff7d6b; }
.census-bar { display: flex; height: 0.55rem; overflow: hidden; border-radius: 1rem; }
.census-bar span { background: var(--tint); transition: flex-grow 0.25s linear; }

.figures { display: grid; grid-template-columns: repeat(3, 1fr); gap: 0; font-variant-numeric: tabular-nums; }
.figures div { display: block; }
dt { color: var(--muted-foreground); font-size: 0.75rem; }
dd { color: var(--tint, inherit); font-size: 1.2rem; font-weight: 600; }

section:focus { outline: none; }
.verdict { display: flex; align-items: center; justify-content: space-between; gap: 0.5rem; font-variant-numeric: tabular-nums; }
.verdict p, .comparison { min-width: 0; overflow-wrap: anywhere; }
.result { row-gap: 0.4rem; }
.points { --tint: #ffe2b3; }

.chart { display: grid; gap: 3px; list-style: none; font-variant-numeric: tabular-nums; }
.chart li { position: relative; isolation: isolate; display: flex; justify-content: space-between; margin: 0; padding: 0.15rem 0.5rem; overflow: hidden; border-radius: 0.3rem; background: #ffffff0a; }
.chart i { position: absolute; inset: 0 auto 0 0; z-index: -1; background: #ffffff1f; transition: width 0.25s linear; }
.blame .worst i { background: var(--tomato); }
.stuck .worst i { background: color-mix(in srgb, var(--amber) 55%, black); }

.legend { display: flex; align-items: center; gap: 0.5rem; margin-top: auto; font-size: 0.75rem; }
.legend span { flex: 1; height: 0.4rem; border-radius: 1rem; background: linear-gradient(to right, #3b4496, #9c3380, #cc8442); }
