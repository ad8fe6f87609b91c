.toolbar { position: relative; align-self: start; margin: 0.7rem 0.7rem 0.25rem; display: flex; flex-wrap: wrap; gap: 0.4rem 0.5rem; align-items: center; pointer-events: none; }
.toolbar > :global(*) { flex: none; pointer-events: auto; }
.segmented { background: var(--control-fill); }
:is(.segmented, .tools) [aria-pressed="true"] { background: var(--highlight); color: #fff; }
.tools { display: flex; border-radius: 8px; background: var(--control-fill); margin-left: auto; }

@media (max-width: 760px) {
  .toolbar { margin: 0.4rem 0.4rem 0.25rem; }
}
