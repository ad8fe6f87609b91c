h2, p { margin: 0; }
h2:focus { outline: none; }
