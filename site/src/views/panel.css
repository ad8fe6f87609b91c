aside { display: flex; flex-direction: column; gap: 0.6rem; padding: 1rem; overflow-y: auto; background: var(--pane-fill); border-right: 1px solid var(--pane-edge); }
aside > :global(*) { flex: none; }
h1 { margin: 0 0 0.3rem; font-size: 1.3rem; letter-spacing: -0.01em; }
p { margin: 0; font-size: 0.82rem; line-height: 1.4; }
.caption { display: flex; justify-content: space-between; padding-left: 6.3rem; font-size: 0.72rem; color: var(--muted-foreground); }
.left-behind { color: var(--muted-foreground); font-variant-numeric: tabular-nums; }
.left-behind b { color: var(--foreground); }
.small-cars { display: flex; align-items: center; gap: 0.5rem; min-height: 1.5rem; font-size: 0.82rem; font-weight: 600; cursor: pointer; }

@media (pointer: coarse), (max-width: 760px) {
  .small-cars { min-height: 44px; }
}
