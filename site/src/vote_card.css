.vote { display: flex; flex-direction: column; gap: 0.75rem }
.vote > footer { margin-block-start: auto; padding-block-start: 0.75rem; border-top: 1px solid var(--border) }
