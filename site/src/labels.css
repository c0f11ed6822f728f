.banner {
  position: absolute;
  top: 1.5rem;
  left: 50%;
  display: flex;
  align-items: center;
  margin: 0;
  padding: 0.15rem 0.4rem;
  translate: -50%;
  border-radius: 2rem;
  background: #17110dd9;
  white-space: nowrap;
}

.banner b { padding-inline: 0.6rem; }
.hint { padding: 0.35rem 1rem; background: #17110d80; color: #ffe2b3; pointer-events: none; }
.blockage { top: 4.75rem; padding: 0.35rem 1rem; background: #ffe2b3; color: #241505; pointer-events: none; }

@media (max-width: 760px) {
  .banner { top: auto; bottom: 0.2rem; }
  .blockage { top: 0.2rem; bottom: auto; }
}

.knob {
  position: absolute;
  display: grid;
  place-items: center;
  width: 1.75rem;
  height: 1.75rem;
  translate: -50% -50%;
  border-radius: 50%;
  background: #ffe2b3;
  box-shadow: 2px 4px 8px #0008;
  color: #241505;
  pointer-events: none;
}

/* --tip is how far along the label its tip is. Near an edge the label slides over, to stay in view. */
.label {
  --tip: clamp(100% - var(--right) + 1px, 50%, var(--left) - 1px);
  position: absolute;
  top: var(--above);
  left: var(--left);
  box-sizing: border-box;
  width: max-content;
  max-width: 100%;
  margin: 0;
  padding: 0.2rem 0.65rem;
  translate: calc(-1 * var(--tip)) min(1.3rem, var(--below) - 100% - 1px);
  border-radius: 0.5rem;
  background: var(--tint);
  box-shadow: 2px 4px 8px #0007;
  font-size: 0.8rem;
  pointer-events: none;
}

.accusation { --tint: var(--tomato); color: white; }
.stuck-here { --tint: var(--amber); color: #241505; }

/* A result's labels aren't covered by the tools of a piece that's chosen. */
.final { z-index: 1; }

.label::before {
  content: "";
  position: absolute;
  bottom: 100%;
  left: calc(var(--tip) - 0.45rem);
  border: solid transparent;
  border-width: 0 0.45rem 0.7rem;
  border-bottom-color: var(--tint);
}

.over { translate: calc(-1 * var(--tip)) calc(-100% - 1.3rem); }
.over::before { top: 100%; bottom: auto; scale: 1 -1; }

.adrift::before { content: none; }

@media (prefers-reduced-motion: no-preference) {
  .accusation { animation: jab 0.6s ease-in-out infinite alternate; }
}

@keyframes jab { to { translate: calc(-1 * var(--tip)) min(1.65rem, var(--below) - 100% - 1px); } }
