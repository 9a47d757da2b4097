ul { gap: 0.5rem; padding: 0; list-style: none }
li { gap: 0.5rem; padding: 0.8rem 1rem; border: 1px dashed var(--input); border-radius: var(--radius) }
li .rule-title { margin: 0; font-size: 1.05rem }
.ended { color: var(--muted-foreground) }
summary { padding-block-start: 0 }
summary > h2 { display: inline; margin: 0 }
