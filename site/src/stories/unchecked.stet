// The sentences that a revision may have made wrong, though no claim in them is being checked.
import ../proposals/naming { Passage }
import ../tables/revision
import ../tables/table { Table }
import ../words/sentences { Span }
import ./review { Item }

// The sentences that name a changed or missing row, in order. `named` has the ordinary rows that
// the story names somewhere.
pub fn about_changes(text: Str, named: [Text], original: Table, revised: Table) -> List<Span> {
  rows = naming.with_summaries(named, original)
  changed = Set.of(revision.changed_rows(original, revised, Set.of(rows)))
  if changed.is_empty() { return [] }
  sentences.sentences(text).filter(sentence => {
    Passage(sentence.of(text)).rows_named_outright(rows).any(row => changed.has(row))
  })
}

// Those that have no linked or open claim.
pub fn among(candidates: [Span], items: [Item]) -> List<Span> {
  claim every sentence: Span {
    result.has(sentence)
      == (candidates.has(sentence)
        and every item in items { item.sentence != sentence or item.status == :dismissed })
  }

  candidates.filter(sentence => {
    not items.any(item => item.sentence == sentence and item.status != :dismissed)
  })
}
