.line-tabs { gap: 0.8rem; }
.line-tabs :global([role="tab"]) { gap: 0.3rem; font-size: 0.85rem; }
.line-panel { padding: 0; margin: 0; }
