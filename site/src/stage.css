.stage { grid-area: stage; position: relative; overflow: hidden; background: #143c48; user-select: none; touch-action: none; }
canvas { position: absolute; inset: 0; width: 100%; height: 100%; }
.alert { position: absolute; top: 40%; left: 50%; translate: -50%; }
.over-piece { cursor: grab; }
.dropping { cursor: crosshair; }
.dragging { cursor: grabbing; }
