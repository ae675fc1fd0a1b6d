/* On a narrow screen the panes become one column, and the page itself scrolls. */

.column .page { height: auto; overflow: visible }
.column .panel { height: auto; padding-bottom: 0.5rem; border-block: 1px solid var(--rule) }
.column .sheet { height: auto; max-height: 70dvh; padding-bottom: 1rem }

.column.has-claim { padding-bottom: 50dvh }

.column.has-claim .panel {
  position: fixed;
  z-index: 5;
  inset: auto 0 0;
  max-height: 55dvh;
  border-radius: 12px 12px 0 0;
  background: var(--desk);
  box-shadow: 0 -6px 24px #0003;
}

/* A notice mustn't cover the buttons of the claim that comes next. */
.app:has(.column.has-claim) .toasts { --toasts-inset: 3.75rem 1rem auto auto }

.column :is(.mention, .word) { scroll-margin: 1rem 0 58dvh }

@media (max-width: 54rem) {
  .masthead:has([aria-label="Copy story"]) .brand span { display: none }
}

@media (max-width: 50rem) {
  .app .masthead { gap: 0; padding-inline: 0.75rem }
  .masthead button:not(.icon) { padding-inline: 0.6rem }
  .app .masthead .brand { font-size: 1rem }
  .steps { grid-template-columns: minmax(0, 1fr) }
  .steps > li { min-height: 3.25rem; padding: 0.25rem 0.75rem }
  .proof { padding-block: 1.25rem 1rem; font-size: 1.05rem }
  .proof h2 { font-size: 1.5rem }
  .panel > header, .panel > footer, .details, .remedy { padding-inline: 0.75rem }
  .choice .kind, .matches .kind { display: none }
  .matches button { grid-template-columns: 7rem 1fr }
  .details > :is(.gauge, .precision) { margin-inline-start: 0 }
  .tally button { grid-template-columns: 1.6rem 1fr; row-gap: 0 }
  .tally .muted { grid-column: 2 }
}
