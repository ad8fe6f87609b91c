/* The canvas lies under all three rows, and the whole-map view keeps to the middle one. */
.map { position: relative; display: grid; grid-template: minmax(52px, max-content) minmax(0, 1fr) minmax(52px, max-content) / minmax(0, 1fr); overflow: hidden; min-width: 0; min-height: 0; container-type: size; }
canvas { position: absolute; inset: 0; width: 100%; height: 100%; touch-action: none; }
.clearing { position: relative; pointer-events: none; }
canvas.can-grab { cursor: grab; }
canvas.grabbing { cursor: grabbing; }
canvas.drawing { cursor: crosshair; }
.no-gpu { position: absolute; inset: 45% 1rem auto; text-align: center; }

.place {
  position: absolute;
  translate: -50% -50%;
  font-size: clamp(9px, 1.45cqmin, 14px);
  font-weight: 600;
  letter-spacing: 0.04em;
  color: #dfe6f5;
  text-shadow: 0 0 4px #04060c, 0 0 8px #04060c;
  white-space: nowrap;
  pointer-events: none;
  user-select: none;
}

.place.unserved { color: #8b98b5; font-weight: 400; font-style: italic; }

/* The hint's corner is on the stairs, and its border is the line that leads from them. */
.hint { position: absolute; height: 8.5cqmin; margin: -7px 0 0; translate: 0 -100%; border-left: 1.5px solid #ffe9b0; pointer-events: none; }
.hint span { display: block; padding: 0.2em 0.6em; border-radius: 0 6px 6px 0; background: #ffe9b0; color: #0a0e1a; font-size: clamp(10px, 1.5cqmin, 14px); font-weight: 600; white-space: nowrap; }
