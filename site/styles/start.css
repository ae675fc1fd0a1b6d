/* The first screen, and the form for a story and its table. */

.start {
  display: grid;
  gap: 1.75rem;
  width: min(72rem, 100%);
  margin: 0 auto;
  padding: 2.25rem 1.25rem 1.5rem;
}

.start > header {
  display: grid;
  grid-template-columns: 1fr 1fr;
  align-items: center;
  gap: 1.5rem;
}

.start h1 {
  max-width: 16em;
  font: 700 clamp(1.8rem, 4vw, 2.6rem)/1.1 var(--serif);
  letter-spacing: -0.015em;
}

.start > header > div > p {
  max-width: 32em;
  margin: 0.9rem 0 1.1rem;
  color: var(--muted-foreground);
  font-size: 1.05rem;
}

.specimen {
  margin: 0 1.5rem;
  padding: 1.25rem 1.5rem;
  background: var(--paper);
  box-shadow: 0 1px 2px #0002, 0 10px 30px -12px #0004;
  rotate: 1deg;
}

.specimen dl {
  display: grid;
  grid-template-columns: 1fr auto;
  gap: 0.25rem 1rem;
  margin: 0.9rem 0 0;
  padding-top: 0.75rem;
  border-top: 1px solid var(--border);
  font-variant-numeric: tabular-nums;
}

.specimen dt { color: var(--muted-foreground) }
.specimen dd { margin: 0; text-align: end }

.story-form {
  display: grid;
  grid-template-columns: repeat(2, minmax(0, 1fr));
  gap: 1rem 1.5rem;
  max-width: none;
}

.story-form > footer {
  display: flex;
  grid-column: 1 / -1;
  align-items: center;
  justify-content: end;
  gap: 0.75rem;
}

.field { display: block; padding: 0; border: 0 }

.field-heading {
  display: flex;
  align-items: center;
  gap: 0.5rem;
  min-height: 2.5rem;
}

.field-heading label { font-weight: 600 }
.field-heading .muted { flex: 1; overflow: hidden; text-overflow: ellipsis; white-space: nowrap }

.field textarea {
  width: 100%;
  height: clamp(12rem, 34vh, 26rem);
  max-height: none;
  padding: 0.75rem 1rem;
  background: var(--paper);
  field-sizing: fixed;
}

.field textarea.prose { font-size: 1.05rem; line-height: 1.5 }
.field textarea.cells { font: 0.85rem/1.6 var(--font-mono, monospace); white-space: pre; tab-size: 16; text-overflow: clip }
.field textarea::placeholder { white-space: pre-wrap }
.field.dropping textarea { outline: 2px dashed var(--ring) }

@media (max-width: 50rem) {
  .start > header, .story-form { grid-template-columns: minmax(0, 1fr) }
  .specimen { margin: 0 0.25rem }
}

.editing { gap: 1rem }
.editing h1 { font-size: 1.8rem }
.editing .field textarea { height: max(12rem, 100dvh - 21rem) }
