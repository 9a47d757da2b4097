.welcome { display: grid; align-content: center; align-items: center; gap: 2rem 4rem; max-width: 58rem; min-height: 92dvh; margin-inline: auto; padding: 2rem 1.25rem }
@media (width >= 48rem) { .welcome { grid-template-columns: 1fr 1fr } }
.welcome h1 { font-size: clamp(2rem, 5vw, 3.25rem); line-height: 1.05 }
.lead { font-size: 1.15rem }

.closed-door { display: grid; place-content: start center; justify-items: center; gap: 1.25rem; padding: 16vh 1.25rem 2rem; text-align: center }
.closed-door > h1 { max-width: 32rem; font-size: 1.5rem }
.door { width: 3.5rem; height: 3.5rem; color: var(--primary-text) }
