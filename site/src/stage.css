.stage { grid-area: stage; position: relative; overflow: hidden; background: #143c48; user-select: none; }
canvas { position: absolute; inset: 0; width: 100%; height: 100%; touch-action: none; }
.alert { position: absolute; top: 40%; left: 50%; translate: -50%; }

.accusation {
  position: absolute;
  margin: 0;
  padding: 0.2rem 0.65rem;
  translate: -50% 1.3rem;
  border-radius: 0.5rem;
  background: var(--tomato);
  box-shadow: 2px 4px 8px #0007;
  color: white;
  font-size: 0.8rem;
  white-space: nowrap;
  pointer-events: none;
}

.accusation::before {
  content: "";
  position: absolute;
  bottom: 100%;
  left: calc(50% - 0.45rem);
  border: solid transparent;
  border-width: 0 0.45rem 0.7rem;
  border-bottom-color: var(--tomato);
}

@media (prefers-reduced-motion: no-preference) {
  .accusation { animation: jab 0.6s ease-in-out infinite alternate; }
}

@keyframes jab { to { translate: -50% 1.65rem; } }
