ol, ul, li { margin: 0; padding: 0; list-style: none }
ul { display: grid; gap: 0.5rem }

.ladder { display: grid; grid-template-columns: repeat(5, 1fr); align-items: end; gap: 4px }
.ladder > li { display: grid; gap: 0.3rem; color: var(--muted-foreground); font-size: 0.72rem; text-align: center; white-space: nowrap }
.rung { border-radius: 5px 5px 0 0; background: var(--border) }
.climbed > .rung { background: color-mix(in oklab, var(--primary) 40%, var(--background)) }
.ladder > [aria-current] { color: var(--foreground); font-weight: 600 }
[aria-current] > .rung { background: var(--primary) }

.gone { color: var(--muted-foreground); filter: grayscale(1) }
