.stack { --gap: 0.6rem; }
h2 { margin: 0; font-size: 1rem; }
p { margin: 0; font-size: 0.82rem; line-height: 1.4; }
.places { display: flex; flex-wrap: wrap; gap: 0.25rem; }
.places [aria-pressed="true"] { border-color: var(--primary); color: var(--primary-text); }
