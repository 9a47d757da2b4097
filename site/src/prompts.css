.prompts { display: flex; flex-wrap: wrap; gap: 0.5rem; margin-block-end: 1.75rem }
.prompts:not(:has(a)) { display: none }

a { display: flex; align-items: center; justify-content: space-between; gap: 0.75rem; padding: 0.65rem 1rem; border-radius: var(--radius) }
a { background: color-mix(in oklab, var(--primary) 11%, var(--background)); color: var(--primary-text); font-weight: 600; text-decoration: none }
a:hover { text-decoration: underline }
@media (width < 40rem) { a { width: 100% } }
