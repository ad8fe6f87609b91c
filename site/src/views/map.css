.map { position: relative; overflow: hidden; min-width: 0; min-height: 0; container-type: size; }
canvas { position: absolute; inset: 0; width: 100%; height: 100%; touch-action: none; }
canvas.can-grab { cursor: grab; }
canvas.grabbing { cursor: grabbing; }
canvas.drawing { cursor: crosshair; }
.no-gpu { position: absolute; inset: 45% 1rem auto; text-align: center; }

.place {
  position: absolute;
  translate: -50% -50%;
  font-size: clamp(9px, 1.45cqmin, 14px);
  font-weight: 600;
  letter-spacing: 0.04em;
  color: #dfe6f5;
  text-shadow: 0 0 4px #04060c, 0 0 8px #04060c;
  white-space: nowrap;
  pointer-events: none;
  user-select: none;
}

.place.unserved { color: #8b98b5; font-weight: 400; font-style: italic; }
