// Runs the search for each claim of a story.
import ../proposals/context { Context }
import ../proposals/naming { Passage }
import ../proposals/proposals { Proposal, Search }
import ../words/meanings
import ../words/wording { Wording }
import ./placing { Mention }

// Each claim's possible sources. They're looked for in the table that the story was written from,
// and in the revision too for words that were written after it came.
pub fn propose(
  text: Str,
  all: [Mention],
  rows: [Text],
  original: Search,
  revised: read Search?,
) -> List<List<Proposal>> {
  all.map(mention => propose_for(mention, text, rows, original, revised))
}

fn propose_for(
  mention: Mention,
  text: Str,
  rows: [Text],
  original: Search,
  revised: read Search?,
) -> List<Proposal> {
  // So a rank or a direction is never confirmed in bulk unless its sentence names its source's row.
  spec sentence = Passage(mention.sentence.of(text))
  claim meanings.said(mention.words, mention.meaning) is not some(meant)
    or are_fairly_anchored(result, meant, sentence, original, revised)

  said = meanings.said(mention.words, mention.meaning) else return []
  nearby = Context(text, mention.span, mention.sentence, mention.paragraph, rows)
  prove identical(nearby.sentence, sentence)
  sources_of(said, nearby, original, if mention.is_late { revised } else { none })
}

spec fn are_fairly_anchored(
  found: [Proposal],
  said: Wording,
  sentence: Passage,
  original: Search,
  revised: read Search?,
) -> Bool {
  every it in found {
    original.is_fairly_anchored(it, said, sentence)
      or (revised is some(search) and search.is_fairly_anchored(it, said, sentence))
  }
}

spec fn keeps_all(found: [Proposal], search: Search, said: Wording, nearby: Context) -> Bool {
  (every wanted in search.propose(said, nearby) {
    any it in found { it.link.source == wanted.link.source }
  }) and every it in found { it.may_have_rivals or not search.may_miss(said) }
}

fn sources_of(
  said: Wording,
  nearby: Context,
  original: Search,
  revised: read Search?,
) -> List<Proposal> {
  // No source that either search finds is dropped, and if either was partial, each one says
  // so.
  claim keeps_all(result, original, said, nearby)
  claim if revised is some(search) { keeps_all(result, search, said, nearby) }
  claim are_fairly_anchored(result, said, nearby.sentence, original, revised)

  var found = original.propose(said, nearby), may_have_rivals = original.may_miss(said)
  if revised is some(search) {
    found += search.propose(said, nearby)
      .filter(late => not found.any(early => early.link.source == late.link.source))
    found.sort_by(proposal => -proposal.score)
    if search.may_miss(said) { may_have_rivals = true }
  }

  found.map(proposal => Proposal { ..proposal, may_have_rivals })
}
