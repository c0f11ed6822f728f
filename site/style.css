@import "stet/look";

@palette { color: #f0a63c; gray: warm }

:root {
  --font-size: 14px;
  --font-heading: Georgia, "Iowan Old Style", serif;
  --tomato: #d8351f;
  --amber: #ffbf1f;
}

body { margin: 0; background: #1b1512; }

button[aria-pressed="true"] { border-color: transparent; background: #f0a63c; color: #241505; }

main {
  display: grid;
  grid-template: "stage panel" minmax(0, 1fr) "drawer panel" auto / minmax(0, 1fr) 19rem;
  height: 100dvh;
}

@media (max-width: 760px) {
  main { grid-template: "stage" min(80vw, 75dvh) "drawer" auto "panel" auto / minmax(0, 1fr); height: auto; }
}

button.ghost:not([aria-pressed="true"]) { color: #f3e3cc; }

dialog { width: 40rem; max-width: calc(100vw - 2rem); }
dl.shortcuts { display: block; columns: 15rem; column-gap: 2rem; }
dl.shortcuts > * { break-inside: avoid; }

/* Each kind of piece, as it's sketched in the drawer and in the scorebook. */
.ramp { --tint: #e3b074; }
.spoon { --tint: #d5d9e0; }
.funnel { --tint: #74d9a4; }
.tube { --tint: #c9a57c; }
.bowl { --tint: #8aa8ec; }
.loop_the_loop { --tint: #f2a174; }
.spatula { --tint: #ec4a3c; }
.cup { --tint: #bfe4ee; }
.orange { --tint: #ff9420; }
