p, h3 { margin: 0; }
.caption { display: grid; grid-template-columns: 1fr auto 3.5rem; padding: 0.4rem 0 0 3.1rem; font-size: 0.72rem; color: var(--muted-foreground); }
.caption :last-child { text-align: right; }
.stretch { display: grid; grid-template-columns: 1fr 3.5rem; align-items: center; row-gap: 2px; margin-top: 0.5rem; font-size: 0.75rem; font-variant-numeric: tabular-nums; }
h3 { grid-column: 1 / -1; font-size: 0.82rem; }
.averages { grid-column: 1; display: grid; grid-template-columns: 2.9rem repeat(5, 1fr) 2.7rem; align-items: center; gap: 3px; color: var(--muted-foreground); }
.stop { text-align: right; white-space: nowrap; color: var(--foreground); }
.change { grid-area: 2 / 2 / 4 / 3; line-height: 1.25; text-align: right; }
