.idea { display: grid; width: 100%; justify-content: start; justify-items: start; gap: 0.25rem; padding: 0.9rem 1rem; border: 1px dashed var(--input); border-radius: var(--radius); text-align: start }
.idea:hover { background: var(--muted) }
.idea > .rule-title { font-size: 1.05rem }
textarea { min-height: 6rem }
