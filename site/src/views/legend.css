.cars { display: flex; justify-content: space-between; list-style: none; margin: auto 0 0; padding: 0.7rem 0.4rem 0; border-top: 1px solid var(--pane-edge); font-size: 0.75rem; color: var(--muted-foreground); }
.cars li, b { display: flex; align-items: center; gap: 0.35rem; margin: 0; }
.cars :global(.swatch) { width: 1rem; border-radius: 2px; }

.tempers { display: grid; grid-template-columns: repeat(3, 1fr); gap: 0.25rem; }
.tempers button { display: grid; align-content: start; padding: 0.35rem 0.4rem; border-radius: 6px; background: var(--control-fill); font-size: 0.78rem; text-align: left; }
.tempers button:hover { background: #1c2540; }
.tempers button[aria-pressed="true"] { outline: 1px solid var(--primary); background: #262a38; }
small { font-size: 0.7rem; line-height: 1.2; color: var(--muted-foreground); }
