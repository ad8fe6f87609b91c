b { font-weight: 600; }
small { display: inline-block; font-size: 0.72rem; white-space: nowrap; color: inherit; }

/* In a table, the numbers line up whether or not they have a word. */
:global(td) small { width: 3.3rem; text-align: left; }
:global(td) span { padding-right: 3.55rem; }
