@import "stet/look";
@palette { color: #f2b84b; gray: cool }

:root {
  --font-size: 14px;
  color-scheme: dark;

  /* The panel is this wide beside the map, and this high below it. A rider's card may lie over it. */
  --panel-width: 330px;
  --panel-height: 42%;
  --report-width: 360px;

  --pane-fill: #0d1220;
  --pane-edge: #1f2840;
  --control-fill: #141b2e;
  --highlight: #2c3859;
  --map-text: #dfe6f5;
  --map-muted-text: #8b98b5;

  /* These match the colors that the map is drawn in, in src/scene/palette.stet. */
  --map-ground: #0a0e1a;
  --map-shadow: #04060c;
  --map-staircase: #ffe9b0;
}

html, body { margin: 0; height: 100%; overflow: hidden; background: var(--map-ground); }
main { position: fixed; inset: 0; display: grid; grid-template-columns: var(--panel-width) minmax(0, 1fr) auto; }

/* In a wide window, the report has a column of its own. Otherwise it scrolls with the panel. */
.panes { display: contents; }

@media (width < 1150px) {
  main:has(.report) { grid-template-columns: var(--report-width) minmax(0, 1fr); }
  .panes { display: flex; flex-direction: column; min-height: 0; overflow-y: auto; }
  .panes > * { flex: 1 0 auto; }
}

@media (max-width: 760px) {
  main, main:has(.report) { grid-template: 1fr var(--panel-height) / minmax(0, 1fr); }
  .panes { order: 1; }
}
