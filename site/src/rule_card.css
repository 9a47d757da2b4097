.rule { display: flex; flex-direction: column; gap: 0.6rem; border-top: 4px solid var(--topic); break-inside: avoid }
.rule > * { margin: 0 }
.rule > footer { display: grid; grid-template-columns: minmax(0, 1fr); gap: 0.75rem; margin-block-start: auto; padding-block-start: 0.5rem }
.suspended { border: 1px dashed var(--against); background: none; box-shadow: none }

.time-left { display: grid; grid-template-columns: 1fr auto; gap: 0.3rem }
.track { grid-column: 1 / -1; height: 0.4rem; border-radius: 1rem; background: var(--border) }
.sand { height: 100%; border-radius: inherit; background: var(--for) }
.due .sand { background: var(--due) }

.support, .faces { display: flex; flex-wrap: wrap; align-items: center }
.support { gap: 0.25rem 0.6rem }
.faces > span + span { margin-inline-start: -0.3rem }
.faces :global(.avatar) { width: 1.6rem; height: 1.6rem; outline: 2px solid var(--card); font-size: 0.65rem }
.gone { filter: grayscale(1); opacity: 0.4 }

@media print { .renewal, .support, .track { display: none } }
