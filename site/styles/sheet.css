/* The table. */

.sheet { display: flex; flex-direction: column; height: 100%; background: var(--paper) }

.sheet > header {
  display: flex;
  flex-wrap: wrap;
  align-items: baseline;
  gap: 0 0.6rem;
  padding: 0.5rem 1.25rem 0.25rem;
}

.sheet > header h2 { margin: 0; font-size: 0.9rem }
.sheet #cells {
  min-height: 0;
  margin: 0 1.25rem;
  padding: 0;
  border: 0;
  border-radius: 0;
  scroll-padding: 2.5rem 1rem 0 9rem;
  --row-background: var(--paper);
}

.sheet :is(td, th) {
  height: 1.85rem;
  padding-block: 0;
  font-size: 0.85rem;
  font-variant-numeric: tabular-nums;
  white-space: nowrap;
}

.sheet td:has(.backdrop) { background: color-mix(in srgb, var(--primary-text) 7%, var(--paper)) }
.sheet td:has(.subject) { background: color-mix(in srgb, var(--primary-text) 20%, var(--paper)) }
.sheet .subject { font-weight: 700 }
.sheet del { color: var(--muted-foreground); font-size: 0.9em; text-decoration-thickness: 1px }
.sheet del + .cell { color: var(--destructive); font-weight: 600 }
.sheet .alert { flex: none; margin: 0.25rem 1.25rem; padding: 0.4rem 0.75rem }
.sheet > header .link { font-size: 0.85rem }
form.marking { display: flex; flex-flow: row wrap; align-items: center; gap: 0.5rem; max-width: 100% }
.marking select { width: auto; max-width: 100% }
.marking button { align-self: center }
