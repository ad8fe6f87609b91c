@import "stet/look";
@palette { color: #f2b84b; gray: cool }

:root { --font-size: 14px; color-scheme: dark; }
html, body { margin: 0; height: 100%; overflow: hidden; background: #0a0e1a; }
main { position: fixed; inset: 0; display: grid; grid-template-columns: 330px 1fr; }

@media (max-width: 760px) {
  main { grid-template: 1fr 42% / minmax(0, 1fr); }
  main > aside { order: 1; }
}
