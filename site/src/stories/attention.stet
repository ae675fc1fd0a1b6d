// What the screen brings to the editor's attention.
import ../words/sentences { Span }
import ./review { Item }

// The sentences that have a broken claim in them.
pub fn wrong_sentences(items: [Item]) -> List<Span> {
  claim every item in items { item.status != :broken or result.has(item.sentence) }
  claim every sentence in result {
    any item in items { item.status == :broken and item.sentence == sentence }
  }

  Set.of(items.filter(item => item.status == :broken).map(item => item.sentence)).keys()
}

// The first claim after this one that needs the editor, going round to the start if need be.
pub fn next_needing_attention(items: [Item], after: Int) -> Int? {
  waiting =
    items.filter(item => item.needs_attention() and item.index != after).map(item => item.index)
  waiting.first_where(index => index > after) else waiting.first()
}
