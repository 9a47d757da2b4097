h2 { outline: none }  /* It has the focus only so that a long report is read from the top. */
ul { padding: 0; list-style: none }
li { padding-block: 0.5rem; border-block-start: 1px solid var(--border) }
li .rule-title { margin: 0; font-size: 1.05rem }
