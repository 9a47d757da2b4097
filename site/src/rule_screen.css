.wording { max-width: 44rem; margin-block-end: 1.75rem; gap: 0.6rem }
.wording > p { font-size: 1.05rem }

/* The markup is in a phone's order. A wide screen puts the term and supporters beside the rest. */
@media screen and (width >= 56rem) {
  .with-aside { grid-template-rows: auto 1fr }
  aside { grid-area: 1 / 2 / span 2 }
  .record { grid-column: 1 }
}

.history { display: grid; gap: 1.5rem; margin: 0; padding: 0; list-style: none }
.history > li { max-width: 30rem; margin: 0; gap: 0.6rem; padding-inline-start: 1rem; border-inline-start: 2px solid var(--border) }
.granted { font-weight: 600 }
