/* On a phone, the report lies over a followed rider's card. */
.report { position: relative; z-index: 2; display: flex; flex-direction: column; gap: 0.6rem; padding: 0 1rem 1rem; background: var(--pane-fill); border-bottom: 1px solid var(--pane-edge); }
.report > :global(*) { flex: none; }

/* The status stays in view, however far the report is scrolled. */
header { position: sticky; top: 0; z-index: 3; display: grid; grid-template-columns: 1fr auto auto; align-items: center; gap: 0.2rem 0.3rem; padding: 0.7rem 0 0.3rem; background: var(--pane-fill); }
h2 { margin: 0; font-size: 1.05rem; }
p { margin: 0; font-size: 0.82rem; line-height: 1.4; color: var(--muted-foreground); }
[role="status"] { grid-column: 1 / -1; display: flex; align-items: center; gap: 0.4rem; height: 1.3rem; }
.note { font-size: 0.75rem; }
.note b { color: var(--foreground); }
.part { padding-left: 0.6rem; }
.report :global(tr) { --row-background: var(--pane-fill); }
.report :global(:is(th, td)) { height: auto; padding: 0.2rem 0.35rem; border-color: var(--pane-edge); background: var(--pane-fill); font-size: 0.82rem; font-variant-numeric: tabular-nums; }

@media (min-width: 1150px) {
  .report { order: 2; width: var(--report-width); overflow-y: auto; border-bottom: 0; border-left: 1px solid var(--pane-edge); }
}
