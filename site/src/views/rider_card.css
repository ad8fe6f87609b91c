.rider { position: absolute; top: 0; right: 0.7rem; width: 17.5rem; max-height: 100%; overflow-y: auto; padding: 0.5rem 0.8rem 0.7rem; border: 1px solid var(--highlight); border-radius: 10px; background: color-mix(in srgb, var(--pane-fill) 94%, transparent); pointer-events: auto; }
header { display: flex; align-items: center; justify-content: space-between; margin-right: -0.4rem; }
h2 { margin: 0; font-size: 0.88rem; }
p { margin: 0; font-size: 0.72rem; color: var(--muted-foreground); }
p.doing { font-size: 0.82rem; color: var(--primary-text); }
ol, ul { display: flex; list-style: none; margin: 0.4rem 0 0; padding: 0; font-size: 0.72rem; }
li { margin: 0; }
ul { justify-content: space-between; }
ol { gap: 4px; height: 82px; }
ol li { flex: 1; display: flex; flex-direction: column; justify-content: end; text-align: center; opacity: 0.45; }
ol li.chosen { opacity: 1; }
b { margin-top: 3px; border-radius: 3px; }
.chosen b { background: var(--primary); color: var(--map-ground); }

/* On a map this small, the card would reach the rider in its middle. So it lies over the panel. */
@container (width < 670px) and (height < 660px) {
  .rider { position: fixed; z-index: 3; inset: auto auto 0 0; width: var(--panel-width); border-radius: 10px 10px 0 0; background: var(--pane-fill); }
}

@media (max-width: 760px) {
  .rider { position: fixed; z-index: 1; inset: calc(100% - var(--panel-height)) 0 0; width: auto; border-radius: 0; background: var(--pane-fill); }
}
