.comments { padding: 0; list-style: none }
li { display: grid; grid-template-columns: auto minmax(0, 1fr); gap: 0.75rem }
li .row { min-height: 1.9rem }
p { margin: 0 }
form { gap: 0.5rem }
textarea { width: 100% }
