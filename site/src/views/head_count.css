.counts { position: relative; place-self: end start; margin: 0.2rem 8.3rem 0.5rem 0.7rem; padding: 0.2rem 0.6rem; border-radius: 8px; background: color-mix(in srgb, var(--pane-fill) 88%, transparent); font-size: 0.8rem; font-variant-numeric: tabular-nums; color: var(--map-muted-text); pointer-events: none; }
.counts p { display: flex; flex-wrap: wrap; gap: 0 0.5em; margin: 0; line-height: 1.35; }
.counts b { color: var(--map-text); font-weight: 600; }

@media (max-width: 760px) {
  .counts { font-size: 0.68rem; margin-bottom: 0.4rem; margin-left: 0.6rem; }
  .counts p { gap: 0 0.3em; }
}
