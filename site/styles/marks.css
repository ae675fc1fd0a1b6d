/* The story, and the proofreader's marks on it. Each status has a line of its own as well as a color. */

.prose { font: 1.15rem/1.75 var(--serif) }

.proof {
  max-width: 42rem;
  margin: 0 auto;
  padding: 2rem clamp(1.25rem, 4vw, 2.75rem) 4rem;
  overflow-wrap: anywhere;
}

.proof h2 {
  margin: 0 0 1.1rem;
  font: 700 1.9rem/1.3 var(--serif);
  letter-spacing: -0.01em;
}

.proof p { margin: 0 0 0.9em }

.proposed { --mark: var(--primary-text); --wash: light-dark(#e2ecfd, #1f2c45); --line: dashed }
.ambiguous { --mark: var(--warning); --wash: light-dark(#fdeeb8, #40350f); --line: dashed }
.unsourced { --mark: var(--muted-foreground); --wash: var(--secondary); --line: dotted }
.holds, .loose { --mark: var(--success); --wash: var(--success-soft); --line: solid }
.broken { --mark: var(--destructive); --wash: var(--destructive-soft); --line: solid }
.unknown { --mark: var(--destructive); --wash: var(--destructive-soft); --line: dotted }
.dismissed { --mark: var(--input); --wash: transparent; --line: dotted }

.mention {
  padding: 0.05em 0.12em 0;
  border-bottom: 2px var(--line) var(--mark);
  border-radius: 3px 3px 0 0;
  background: var(--wash);
  -webkit-box-decoration-break: clone;
  box-decoration-break: clone;
}

.mention.loose { border-bottom-style: double; border-bottom-width: 3px }
.mention.dismissed { border-bottom-width: 1px }

del { text-decoration: line-through 1.5px var(--destructive) }
ins { color: var(--destructive); font-weight: 600; text-decoration: none }
.mention ins { font-style: italic }

.mention[role="button"] { cursor: pointer }
.mention[role="button"]:hover { background: color-mix(in srgb, var(--mark) 20%, var(--paper)) }
.mention[aria-pressed="true"] { outline: 2px solid var(--foreground); outline-offset: -1px }
.mention.corrected { font-weight: 700 }

/* The editor's own claims are boxed, where the page's are only underlined. */
.mention.own { border: 1px var(--line) var(--mark); border-bottom-width: 2px; border-radius: 5px; font-style: italic }
.mention.own.loose { border-bottom: 3px double var(--mark) }

.proof.is-marking { user-select: none; -webkit-user-select: none; touch-action: manipulation }
.word { padding-block: 0.15em; border-radius: 3px; cursor: pointer }
.word.in-claim { text-decoration: underline dotted var(--muted-foreground); text-underline-offset: 0.25em }
.word:hover { background: var(--accent) }
.word[aria-pressed="true"] { background: var(--foreground); color: var(--paper) }

/* A correction that's only on offer mustn't be copied with the story. */
.proof ins { user-select: none }

.sentence.wrong { background: color-mix(in srgb, var(--destructive) 6%, transparent) }
.proof :is(p, h2) { position: relative }

.proof :is(p, h2):has(.wrong)::before {
  content: "";
  position: absolute;
  inset: 0.35em auto 0.35em -0.9rem;
  border-inline-start: 3px solid var(--destructive);
}
