aside { display: flex; flex-direction: column; gap: 0.6rem; padding: 1rem; overflow-y: auto; background: #0d1220; border-right: 1px solid #1f2840; }
aside > :global(*) { flex: none; }
h1 { margin: 0 0 0.3rem; font-size: 1.3rem; letter-spacing: -0.01em; }
p { margin: 0; font-size: 0.82rem; line-height: 1.4; }
.caption { display: flex; justify-content: space-between; padding-left: 6.3rem; font-size: 0.72rem; color: var(--muted-foreground); }
aside :global([role="tabpanel"]) { padding: 0; margin: 0; }
