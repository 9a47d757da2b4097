.ballot { display: grid; grid-template-columns: repeat(3, 1fr); gap: 0.5rem }
.ballot > button { min-height: 2.75rem; padding-inline: 0.5rem; white-space: nowrap }
.ballot > [aria-pressed=true] { border-color: var(--foreground); background: var(--foreground); color: var(--background) }
.ballot > .unsaved { opacity: 0.6 }
