// The editor's own claims: words that the page didn't mark, with what she says they mean.
import unicode
import ../proposals/by_hand
import ../proposals/fitting
import ../tables/table { Table }
import ../words/meanings
import ../words/scanner { Scanner }
import ../words/sentences { Span }
import ../words/whole_words
import ./editing
import ./story { Claim, Decision, Mark, Replaced, Story }

pub type Refusal = part_of_word | two_sentences | cuts_claim(words: Text) | no_words | unreadable

pub fn Refusal.message(self) -> Text {
  match self {
    :part_of_word => "Mark whole words."
    :two_sentences => "The words have to be in one sentence."
    :cuts_claim(words) => "That cuts through “{words}”. Take in all of that claim, or none of it."
    :no_words => "Type the words that go in the story."
    :unreadable => "The meaning has to be one claim that the page can read, such as “doubled”, “highest”, “more than half” or “rose 12%”. To compare two numbers, type “more” or “less”."
  }
}

// Why these characters can't be marked, if they can't.
pub fn refusal(of: Story, run: Span) -> Refusal? {
  (text, spans) = (of.text(), of.spans())
  if sentence_of(text, run) is none { return :two_sentences }
  if spans.first_where(span => span.crosses(run.start) or span.crosses(run.end)) is some(cut) {
    return :cuts_claim(cut.of(text))
  }

  words = whole_words.find(text, spans).filter(word => run.covers(word))
  if words.first()?.start == run.start and words.last()?.end == run.end {
    none
  } else {
    :part_of_word
  }
}

fn sentence_of(text: Str, run: Span) -> Span? {
  sentences.sentences(text).first_where(sentence => sentence.covers(run))
}

// Makes a run of words one open claim, in place of those that it takes in. `early_text` is the
// story as it was when the first revision came, if one has.
pub fn mark(of: Story, run: Span, typed: Str, early_text: Text? = none) -> Story fails Refusal {
  claim if succeeds { settles_nothing(of, result) }

  // The run is an open claim, and each claim outside it keeps its place and its decision.
  claim if succeeds { has_claim(result, run, :open) }
  claim if succeeds {
    every index, span in of.spans() {
      (run.start < span.end and span.start < run.end)
        or has_claim(result, span, of.claims[index].decision)
    }
  }

  if refusal(of, run) is some(why) { fail why }
  (text, all) = (of.text(), placed(of))
  sentence = sentence_of(text, run) else panic("the run is in one sentence")
  meaning = meaning_at(typed, text, sentence, run)
  taken = within(all, run)
  is_late = taken.any(entry => entry.1.is_late)
    or (early_text is some(early) and not early.contains(sentence.of(text)))

  own = Claim { mark: Mark { meaning, replaced: packed(taken) }, is_late }
  Story(text, with_run(all, run, [(run, own)]))
}

fn meaning_at(typed: Str, text: Str, sentence: Span, run: Span) -> Text fails Refusal {
  place = Scanner(sentence.of(text), at: run.start - sentence.start)
  meanings.from_typed(typed, place) else fail Refusal.unreadable
}

// Gives one of her claims new words and a new meaning.
pub fn retype(of: Story, index: Int, words: Str, typed: Str, latest: Table) -> Story fails Refusal {
  require 0 <= index < of.claims.size and of.claims[index].mark is not none
  claim if succeeds { retypes_only(of, result, index, words) }

  if unicode.trim(words).is_empty() { fail Refusal.no_words }
  var story = copy of
  if words != of.claims[index].words { story.accept(index, words) }
  (text, run) = (story.text(), story.spans()[index])
  meaning = meaning_at(typed, text, sentence_of(text, run) else fail Refusal.two_sentences, run)
  story.redefine(index, meaning, carried_over(of.claims[index], meaning, latest))
  story
}

// Only that claim's characters change, and it either keeps its source or is open.
pub spec fn retypes_only(was: Story, now: Story, index: Int, words: Str) -> Bool {
  0 <= index < was.claims.size
    and now.characters() == was.head(index) + words.bytes + was.tail(index)
    and now.claims.size == was.claims.size
    and keeps_source_or_opens(was.claims[index].decision, now.claims[index].decision)
    and every other, it in now.claims { other == index or it == was.claims[other] }
}

spec fn keeps_source_or_opens(was: Decision, now: Decision) -> Bool {
  now is :open
    or (was is :confirmed(before) and now is :confirmed(after) and after.source == before.source)
}

// The rounding and the direction belonged to the old meaning, so a new one gets its own.
fn carried_over(it: Claim, meaning: Str, latest: Table) -> Decision {
  claim keeps_source_or_opens(it.decision, result)

  :confirmed(link) = it.decision else return :open
  if it.mark?.meaning == meaning { return :confirmed(link) }
  (some(was), some(now)) = (it.said(), meanings.read(meaning)) else return :open
  if not fitting.fits(link.source, was, now, latest) { return :open }
  :confirmed(by_hand.link(link.source, now, latest))
}

// The claims that the mark took in come back open. If she has retyped its words, those are gone,
// and the new words are searched.
pub fn unmark(of: Story, index: Int, original: Table) -> Story {
  claim settles_nothing(of, result)

  (text, run) = (of.text(), of.spans()[index])
  own = of.claims[index].mark else return of
  found = if of.claims[index].was is none {
    unpacked(own.replaced)
  } else {
    placed(editing.rewrite(Story(), run.of(text), original, is_late: true))
  }

  back = found.map(((span, it)) => (span.moved(run.start), Claim { ..it, decision: :open }))
  Story(text, with_run(placed(of), run, back))
}

// No character of the story changes, and no claim is confirmed that wasn't.
pub spec fn settles_nothing(was: Story, now: Story) -> Bool {
  now.characters() == was.characters()
    and every it in now.claims { editing.is_inherited(it.decision, was) }
}

spec fn has_claim(of: Story, span: Span, decision: Decision) -> Bool {
  any index, it in of.claims { of.has_claim_at(index, span) and it.decision == decision }
}

fn packed(taken: [(Span, Claim)]) -> List<Replaced> {
  taken.flat_map(((span, it)) => {
    (meaning, inner) = (it.mark?.meaning, it.mark?.replaced else [])
    [Replaced { span, was: it.was, is_late: it.is_late, meaning, nested: inner.size }] + inner
  })
}

fn unpacked(replaced: [Replaced]) -> List<(Span, Claim)> {
  var found = List<(Span, Claim)>(), rest = replaced
  while rest is [first, ..] {
    inner = rest[1..1 + first.nested].list()
    own = first.meaning.map(meaning => Mark { meaning, replaced: inner })
    found.push((first.span, Claim { was: first.was, is_late: first.is_late, mark: own }))
    rest = rest[1 + inner.size..]
  }

  found
}

fn placed(of: Story) -> List<(Span, Claim)> {
  spans = of.spans()
  List.filled_by(spans.size, index => (spans[index], of.claims[index]))
}

// The claims in a run, and where they are from its start.
fn within(all: [(Span, Claim)], run: Span) -> List<(Span, Claim)> {
  all.filter(entry => run.covers(entry.0)).map(((span, it)) => (span.moved(-run.start), it))
}

fn with_run(all: [(Span, Claim)], run: Span, inside: [(Span, Claim)]) -> List<(Span, Claim)> {
  all.filter(entry => entry.0.end <= run.start)
    + inside.list()
    + all.filter(entry => entry.0.start >= run.end)
}
