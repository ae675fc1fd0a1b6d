/* The panel that shows one claim, or the overview. */

.panel {
  display: flex;
  flex-direction: column;
  height: 100%;
  outline: none;
}

.panel > header, .panel > footer {
  display: flex;
  flex-wrap: wrap;
  align-items: center;
  gap: 0.25rem 0.6rem;
  padding: 0.6rem 1.25rem;
}

.panel > header { padding-block: 0.75rem 0.25rem }
.panel > header h2 { margin: 0; font: 700 1.35rem/1.3 var(--serif) }
.panel > header nav { display: flex; align-items: center; gap: 0.1rem; margin-inline-start: auto }

.details {
  display: flex;
  flex: 0 1 auto;
  flex-direction: column;
  gap: 0.6rem;
  min-height: 0;
  padding: 0.25rem 1.25rem;
  overflow: auto;
}

.details > * { flex: none; margin: 0 }
.details > .link { align-self: start }
.guidance { color: var(--muted-foreground) }

.verdict {
  padding: 0.1rem 0.55rem;
  border: 1px solid color-mix(in srgb, var(--mark) 40%, transparent);
  border-radius: 1rem;
  background: var(--wash);
  color: var(--mark);
  font-size: 0.8rem;
  font-weight: 600;
  white-space: nowrap;
}

.verdict.dismissed { color: var(--muted-foreground) }

.choices { display: grid; gap: 0.35rem; padding: 0; list-style: none }
.choices li { margin: 0 }

button.choice {
  display: flex;
  align-items: center;
  gap: 0.75rem;
  width: 100%;
  padding: 0.4rem 0.75rem;
  border: 1px solid var(--rule);
  border-radius: var(--radius);
  background: var(--paper);
  text-align: start;
}

button.choice:hover { border-color: var(--primary-text) }
.choice .what {
  display: flex;
  flex: 1;
  flex-wrap: wrap;
  align-items: baseline;
  justify-content: space-between;
  gap: 0 1rem;
  min-width: 0;
}

.choice b { font-weight: 600 }
.choice small { color: var(--muted-foreground); font-size: 0.85rem; font-variant-numeric: tabular-nums }
:is(.choice, .unchecked) .verb { color: var(--primary-text); font-weight: 600; white-space: nowrap }

.kind {
  flex: none;
  width: 4.2rem;
  color: var(--muted-foreground);
  font-size: 0.7rem;
  font-weight: 700;
  letter-spacing: 0.07em;
  text-transform: uppercase;
}

.source, .workings > div { display: flex; align-items: baseline; gap: 0.75rem }
.workings { display: grid; gap: 0.15rem; font-variant-numeric: tabular-nums }
.workings dt { flex: none; width: 4.2rem; color: var(--muted-foreground); font-size: inherit }
.workings dd { margin: 0 }

.offers { display: flex; flex-wrap: wrap; align-items: center; gap: 0.5rem 0.75rem }
button.offer { height: auto; padding: 0.35rem 0.9rem; font: 600 1.1rem var(--serif) }

.panel > header .end { margin-inline-start: auto }
.details h3 { margin-top: 0.4rem; font-size: 0.9rem }
.details > :last-child { margin-bottom: 0.4rem }

.tally, .wrong-sentences, .unchecked, .changes { display: grid; gap: 0.35rem; padding: 0; list-style: none }
:is(.tally, .wrong-sentences, .unchecked, .changes) li { margin: 0 }

.tally button {
  display: grid;
  grid-template-columns: 1.6rem 8.5rem 1fr;
  justify-items: start;
  align-items: center;
  gap: 0.5rem;
  width: 100%;
  padding-block: 0.3rem;
  text-align: start;
}

.tally b { justify-self: end; font: 700 1.15rem var(--serif) }
.tally.brief, .changes { display: flex; flex-wrap: wrap; column-gap: 1rem }
.tally.brief button { display: flex; gap: 0.35rem; padding: 0 }
.tally.brief .muted { display: none }

:is(.wrong-sentences, .unchecked, .changes) button {
  display: block;
  width: 100%;
  padding: 0.35rem 0.75rem;
  border-radius: 0 var(--radius) var(--radius) 0;
  border-inline-start: 3px solid var(--destructive);
  background: var(--paper);
  font: 1rem/1.4 var(--serif);
  text-align: start;
}

.left-out { margin: 0.15rem 0 0 0.95rem; color: var(--muted-foreground); font-size: 0.85rem }

.unchecked li button { display: flex; align-items: baseline; gap: 0.75rem; border-color: var(--warning) }
.unchecked .prose { flex: 1; font: inherit }
.unchecked .verb { font-family: var(--font-sans); font-size: var(--font-size) }

.changes { gap: 0.35rem }
.changes button { border-color: var(--success) }
.changes del { color: var(--muted-foreground); text-decoration-color: currentColor }

.details > .gauge { position: relative; height: 2.9rem; margin-inline-start: 4.95rem }
.gauge::before { content: ""; position: absolute; inset: 50% 0 auto; border-top: 1px solid var(--input) }

.band {
  position: absolute;
  top: calc(50% - 0.45rem);
  min-width: 4px;
  height: 0.95rem;
  border-inline: 1px solid var(--success);
  background: color-mix(in srgb, var(--success) 25%, transparent);
}

.point {
  position: absolute;
  top: 50%;
  width: 0.7rem;
  height: 0.7rem;
  border: 2px solid;
  border-radius: 50%;
  background: var(--paper);
  color: var(--success);
  translate: -50% -50%;
}

.point.outside { color: var(--destructive) }
.point.is-revised { background: currentColor }
.point small { position: absolute; bottom: 0.65rem; left: 50%; color: inherit; font-size: 0.75rem; line-height: 1.2; translate: -50% }
.point.is-revised small { top: 0.65rem; bottom: auto; font-weight: 600 }

.details > .precision {
  display: flex;
  flex-wrap: wrap;
  align-items: center;
  gap: 0.25rem 0.75rem;
  margin: -0.4rem 0 0 4.95rem;
  color: var(--muted-foreground);
}

.precision select { width: auto }

.builder { max-width: none }
.builder blockquote { margin: 0; color: inherit; font-size: 1.05rem; line-height: 1.5 }
.picker { display: grid; grid-template-columns: repeat(auto-fit, minmax(12rem, 1fr)); gap: 0.75rem }

.outcome {
  display: flex;
  flex-wrap: wrap;
  align-items: center;
  gap: 0.25rem 1rem;
  padding: 0.6rem 0.75rem;
  border-radius: var(--radius);
  background: var(--desk);
}

.outcome .verdict { margin-inline-start: auto }

form.renaming { display: flex; flex-flow: row wrap; align-items: center; gap: 0.5rem; max-width: none }
.renaming select { width: auto; max-width: 100% }

.matches { padding: 0; list-style: none }
.matches li { margin: 0; border-top: 1px solid var(--rule) }

.matches button {
  display: grid;
  grid-template-columns: minmax(6rem, 10.5rem) auto 1fr;
  align-items: baseline;
  gap: 0.5rem;
  width: 100%;
  padding-block: 0.2rem;
  text-align: start;
}

.matches button:hover { background: var(--paper) }
.matches .prose { font-size: 1rem; font-weight: 600; line-height: 1.4 }

.remedy { display: grid; gap: 0.5rem; padding: 0.25rem 1.25rem }
.remedy .alert { margin: 0; padding: 0.4rem 0.75rem }

.meaning { font: italic 1.05rem var(--serif) }
form.marker { max-width: none }
.marker .picked { font-weight: 700; line-height: 1.3 }
.marker input { max-width: 26rem }
