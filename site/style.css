@import "stet/look";
@palette { color: #f2b84b; gray: cool }

:root { --font-size: 14px; color-scheme: dark; }
html, body { margin: 0; height: 100%; overflow: hidden; background: #0a0e1a; }
main { position: fixed; inset: 0; display: grid; grid-template-columns: 330px minmax(0, 1fr) auto; }

/* In a wide window, the report has a column of its own. Otherwise it scrolls with the panel. */
.panes { display: contents; }

@media (width < 1150px) {
  main:has(.report) { grid-template-columns: 360px minmax(0, 1fr); }
  .panes { display: flex; flex-direction: column; min-height: 0; overflow-y: auto; }
  .panes > * { flex: 1 0 auto; }
}

@media (max-width: 760px) {
  main, main:has(.report) { grid-template: 1fr 42% / minmax(0, 1fr); }
  .panes { order: 1; }
}
