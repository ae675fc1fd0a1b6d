/* The main screen: the steps along the top, and the panes under them. */

.workspace {
  display: flex;
  flex: 1;
  position: relative;
  flex-direction: column;
  min-height: 0;
}

.app:has(.desk) { height: 100dvh }
.desk { flex: 1; min-height: 0 }
.page { height: 100%; overflow: auto; background: var(--paper); scroll-padding-block: 5rem }

.steps {
  display: grid;
  grid-template-columns: repeat(auto-fit, minmax(20rem, 1fr));
  margin: 0;
  padding: 0;
  list-style: none;
}

.steps > li {
  display: flex;
  align-items: center;
  gap: 0.7rem;
  min-height: 3.75rem;
  margin: 0;
  padding: 0.5rem 1.25rem;
  box-shadow: 1px 0 var(--rule), inset 0 -1px var(--rule);
}

.steps > li > div { display: grid; flex: 1; min-width: 0 }
.steps small { color: var(--muted-foreground); font-size: 0.85rem; overflow-wrap: anywhere }
.steps button { flex: none }

.step-number {
  display: grid;
  flex: none;
  place-items: center;
  width: 1.75rem;
  height: 1.75rem;
  border: 1.5px solid var(--foreground);
  border-radius: 50%;
  font: 700 1rem var(--serif);
}

.done .step-number { border-color: var(--success); background: var(--success); color: var(--paper) }

.alert.question {
  display: flex;
  flex: none;
  flex-flow: row wrap;
  align-items: center;
  gap: 0.4rem 0.6rem;
  margin: 0;
  padding: 0.5rem 1.25rem;
  border-radius: 0;
}

.question p { flex: 1 1 20rem; margin: 0 }

.app.dropping:not(:has(dialog)) .workspace::after {
  content: "Drop the revised table";
  position: absolute;
  z-index: 10;
  inset: 0.75rem;
  display: grid;
  place-items: center;
  border: 2px dashed var(--foreground);
  border-radius: 12px;
  background: color-mix(in srgb, var(--paper) 88%, transparent);
  font: 700 2rem var(--serif);
  pointer-events: none;
}

dialog.roomy { width: min(44rem, 100vw - 2rem); max-width: none }
