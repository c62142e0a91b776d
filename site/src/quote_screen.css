.drift { max-width: none }  /* So that it runs under the answer buttons. */
.paper { --gap: 1.5rem; padding: clamp(1rem, 3vw, 2.25rem); overflow-wrap: anywhere }
.letterhead { display: flex; flex-wrap: wrap; justify-content: space-between; gap: 1rem; padding-block-end: 1.25rem; border-block-end: 3px solid var(--primary) }
.letterhead h2 { margin-block-end: .25rem; font-size: 1.375rem }
.addressee { font-size: 1.125rem }
.halves { display: grid; grid-template-columns: repeat(auto-fit, minmax(min(17rem, 100%), 1fr)); gap: 1.5rem 3rem }
.halves h3 { margin-block: 0 .25rem; color: var(--muted-foreground); font-size: .75rem; letter-spacing: .06em; text-transform: uppercase }
.sum { display: flex; align-items: baseline; justify-content: space-between; max-width: none; padding-block-start: .75rem; border-block-start: 2px solid var(--foreground) }
.sum strong { font-size: 1.75rem }

@media print {
  .paper { padding: 0; border: 0; background: none; break-after: page }
}
