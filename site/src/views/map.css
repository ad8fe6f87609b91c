/* The canvas lies under all three rows, and the whole-map view keeps to the middle one. */
.map { position: relative; display: grid; grid-template: minmax(52px, max-content) minmax(0, 1fr) minmax(52px, max-content) / minmax(0, 1fr); overflow: hidden; min-width: 0; min-height: 0; container-type: size; }
canvas { position: absolute; inset: 0; width: 100%; height: 100%; touch-action: none; }
.clearing { position: relative; pointer-events: none; }
canvas.can-grab { cursor: grab; }
canvas.grabbing { cursor: grabbing; }
canvas.drawing { cursor: crosshair; }
.no-gpu { position: absolute; inset: 45% 1rem auto; text-align: center; }

.place {
  position: absolute;
  translate: -50% -50%;
  font-size: clamp(9px, 1.45cqmin, 14px);
  font-weight: 600;
  letter-spacing: 0.04em;
  color: var(--map-text);
  text-shadow: 0 0 4px var(--map-shadow), 0 0 8px var(--map-shadow);
  white-space: nowrap;
  pointer-events: none;
  user-select: none;
}

.place.unserved { color: var(--map-muted-text); font-weight: 400; font-style: italic; }

/* The hint's corner is on the stairs, and its border is the line that leads from them. */
.hint { position: absolute; height: 8.5cqmin; margin: -7px 0 0; translate: 0 -100%; border-left: 1.5px solid var(--map-staircase); pointer-events: none; }
.hint span { display: block; padding: 0.2em 0.6em; border-radius: 0 6px 6px 0; background: var(--map-staircase); color: var(--map-ground); font-size: clamp(10px, 1.5cqmin, 14px); font-weight: 600; white-space: nowrap; }
