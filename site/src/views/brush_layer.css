.brush-layer { position: absolute; inset: 0; cursor: crosshair; touch-action: pan-y; user-select: none }
.band { position: absolute; inset-block: 0; border-inline: 1px solid #ffffffa0; background: #ffffff10; pointer-events: none }
