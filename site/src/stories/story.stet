// A story, cut into its claims and the text between them, with what the editor has decided about
// each claim.
import json { Json }
import ../links/verdict { Link }
import ../words/meanings
import ../words/sentences { Span }
import ../words/wording { Wording }

pub type Decision = open | confirmed(Link) | dismissed

// It's the same decision, though a link may take fewer zeros as rounding.
pub spec fn is_kept(was: Decision, now: Decision) -> Bool {
  if was is :confirmed(before) and now is :confirmed(after) {
    after.source == before.source
      and after.is_reversed == before.is_reversed
      and after.rounded_zeros <= before.rounded_zeros
  } else {
    now == was
  }
}

pub data Claim {
  // This is all the text since the previous claim.
  before: Text = "",
  words: Text = "",
  decision: Decision = :open,
  // These are its first words, if a correction has replaced them.
  was: Text? = none,
  // It was written after a revision arrived, so it may have come from either table.
  is_late: Bool = false,
  // The editor marked these words herself.
  mark: Mark? = none,
}

pub data Mark { meaning: Text, replaced: List<Replaced> = [] }

// A claim that a mark took in, and where it was from the mark's start. A saved type can't hold
// itself, so if this was a mark too, the next `nested` entries are what it had replaced.
pub data Replaced { span: Span, was: Text?, is_late: Bool, meaning: Text?, nested: Size }

pub fn Claim.said(self) -> Wording? { meanings.said(@words, @mark?.meaning) }

pub spec fn Claim.is_rank(self) -> Bool { wording.parse(@words) is some(:rank(_)) }

pub type Story { pub readonly claims: List<Claim> = [], pub readonly ending: Text = "" }
  // No method but `accept` changes the text.
  claim every method except [accept] { @characters() == (old self).characters() }

pub Story is Json

spec fn joined(claims: [Claim]) -> [u8] { claims.flat_map(it => it.before.bytes + it.words.bytes) }

pub spec fn Story.characters(self) -> [u8] { joined(@claims) + @ending.bytes }

pub fn Story.text(self) -> Text {
  claim result.bytes == @characters()

  var text = ""
  for it in @claims {
    text.add(it.before)
    text.add(it.words)
  }

  text.add(@ending)
  text
}

// Cuts a text at these spans, which have to be in order. Each claim takes its words from the text.
pub fn Story.new(text: Str = "", found: [(Span, Claim)] = []) -> Story {
  // No character is lost, added or moved.
  claim result.characters() == text.bytes

  // Each claim is at its span, and has the decision that came with it.
  claim result.claims.size == found.size
  claim every index, entry in found {
    result.has_claim_at(index, entry.0) and result.claims[index].decision == entry.1.decision
  }

  var claims = List<Claim>(), at: Size = 0
  for (span, it) in found {
    // The claims so far spell out the text up to here.
    invariant at <= text.size and joined(claims) == text.bytes[..at]

    claims.push(Claim { ..it, before: text[at..span.start], words: text[span.start..span.end] })
    at = span.end
  }

  Story { claims, ending: text[at..] }
}

// Where each claim is in the text.
pub fn Story.spans(self) -> List<Span> {
  claim result.size == @claims.size
  claim every index, span in result { @has_claim_at(index, span) }

  var found = List<Span>(), at: Size = 0
  for it in @claims {
    start = at + it.before.size
    at = start + it.words.size
    found.push(Span { start, end: at })
  }

  found
}

pub spec fn Story.has_claim_at(self, index: Int, span: Span) -> Bool {
  0 <= index < @claims.size
    and span.start == @head(index).size
    and span.end == span.start + @claims[index].words.size
}

pub spec fn Story.end_of(self, index: Int) -> Int {
  require 0 <= index < @claims.size

  @head(index).size + @claims[index].words.size
}

pub spec fn Story.head(self, index: Int) -> [u8] {
  require 0 <= index < @claims.size

  joined(@claims[..index]) + @claims[index].before.bytes
}

pub spec fn Story.tail(self, index: Int) -> [u8] {
  require 0 <= index < @claims.size

  joined(@claims[index + 1..]) + @ending.bytes
}

// A claim's head and tail really are the rest of the story.
pub proof fn head_and_tail_are_the_rest(story: Story, index: Int) {
  require 0 <= index < story.claims.size
  claim story.characters()
    == story.head(index) + story.claims[index].words.bytes + story.tail(index)
}

pub fn Story.accept(edit self, index: Int, correction: Str) {
  require 0 <= index < @claims.size

  // The claim's characters are replaced, and all that's before and after them is untouched.
  claim @characters() == (old self).head(index) + correction.bytes + (old self).tail(index)

  // The other claims stay as they were, and this one keeps its link.
  claim @claims.size == old @claims.size
    and @claims[index].decision == (old @claims)[index].decision
  claim every other in 0..@claims.size { other == index or @claims[other] == (old @claims)[other] }

  claim @ending == old @ending and @claims[index].before == (old @claims)[index].before
  claim @claims[index].words == correction and @claims[index].mark == (old @claims)[index].mark

  edit it = @claims[index]
  first = it.was else it.words
  it.was = if first == correction { none } else { copy first }
  it.words = correction
  it.is_late = true
}

// Records the editor's own choice.
pub fn Story.decide(edit self, index: Int, decision: Decision) {
  require 0 <= index < @claims.size
  claim @claims.size == old @claims.size and @claims[index].decision == decision
  claim every other in 0..@claims.size { other == index or @claims[other] == (old @claims)[other] }

  @claims[index].decision = decision
}

// Confirms, all at once, those of the chosen claims that are open and have just one possible
// source.
pub fn Story.confirm_sole_sources(edit self, sources: [List<Link>], chosen: [Int]) {
  require sources.size == @claims.size
  claim @claims.size == old @claims.size
  claim every index in 0..@claims.size {
    if chosen.has(index) and (old @claims)[index].decision is :open and sources[index].size == 1 {
      @claims[index] == Claim { ..(old @claims)[index], decision: :confirmed(sources[index][0]) }
    } else {
      @claims[index] == (old @claims)[index]
    }
  }

  for index in 0..@claims.size {
    if chosen.has(index) and @claims[index].decision is :open and sources[index] is [only] {
      @claims[index].decision = :confirmed(only)
    }
  }
}

// Gives one of the editor's own claims a new meaning.
pub fn Story.redefine(edit self, index: Int, meaning: Str, decision: Decision) {
  require 0 <= index < @claims.size
  claim @claims.size == old @claims.size and @claims[index].decision == decision
  claim every other in 0..@claims.size { other == index or @claims[other] == (old @claims)[other] }

  if edit @claims[index].mark is some(own) { own.meaning = meaning }
  @claims[index].decision = decision
}
