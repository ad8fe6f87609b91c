@import "stet/look";
@palette { color: #f2b84b; gray: cool }

:root { --font-size: 14px; color-scheme: dark; }
html, body { margin: 0; height: 100%; overflow: hidden; background: #0a0e1a; }
main { position: fixed; inset: 0; display: grid; }
