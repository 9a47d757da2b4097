.versions { display: grid; grid-template-columns: repeat(auto-fit, minmax(min(13rem, 100%), 1fr)); gap: 0.5rem }
.version { align-content: start; gap: 0.3rem; padding: 0.7rem 0.9rem; border-radius: var(--radius); background: var(--muted) }
.version > .rule-title { font-size: 1.05rem }
