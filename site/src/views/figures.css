b { font-weight: 600; white-space: nowrap; }
small { display: inline-block; width: 3.3rem; text-align: left; font-size: 0.72rem; color: inherit; }
span { padding-right: 3.55rem; }
