.tally { display: grid; gap: 0.2rem; font-size: 0.875rem }
.yes { --seat: var(--for) }
.no { --seat: var(--against) }
.abstained { --seat: var(--muted-foreground) }
.silent { --seat: var(--border) }

.seats { display: flex; gap: 3px; margin-block-end: 0.4rem }
.seats > span { flex: 1; height: 0.6rem; border-radius: 3px; background: var(--seat) }

p { margin: 0; color: var(--muted-foreground) }
p::before { content: ""; display: inline-block; width: 0.6rem; height: 0.6rem; margin-inline-end: 0.5rem; border-radius: 3px; background: var(--seat) }
strong { color: var(--foreground); font-weight: 600 }
