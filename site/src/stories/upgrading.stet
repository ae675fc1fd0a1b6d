// Brings a story that an earlier page saved into line with how claims are found today.
import ../links/verdict { Link }
import ../proposals/proposals
import ../tables/table { Table }
import ../words/finder
import ../words/quantity
import ../words/scanner { Scanner }
import ../words/sentences { Span }
import ../words/wording
import ./review { Mention }
import ./story { Claim, Story }

pub fn upgrade(earlier: Story, original: Table) -> Story {
  claim result.characters() == earlier.characters()

  text = earlier.text()
  var found = List<(Span, Claim)>()
  for index, mention in review.mentions(earlier) {
    found.push(without_false_ceiling(earlier.claims[index], mention, text, original))
  }

  for sentence in sentences.sentences(text) { add_directions(edit found, sentence, text) }
  Story(text, found.sorted_by(entry => entry.0.start))
}

// An "up" or a "down" by itself used not to be a claim. It's left for the editor to confirm.
fn add_directions(edit found: List<(Span, Claim)>, sentence: Span, text: Str) {
  is_late = found.any(((span, it)) => sentence.has(span.start) and it.is_late)
  for within in finder.find(sentence.of(text), finder.Hints {}) {
    span = Span { start: sentence.start + within.start, end: sentence.start + within.end }
    is_direction = wording.parse(span.of(text)) is some(:trend(word)) and word.role == :adverb
    if is_direction and not found.any(((other, _)) => other.has(span.start)) {
      found.push((span, Claim { is_late }))
    }
  }
}

// Every "up to" used to be a ceiling, and part of its figure's claim.
fn without_false_ceiling(it: Claim, mention: Mention, text: Str, original: Table) -> (Span, Claim) {
  (span, sentence) = (mention.span, mention.sentence)
  up_to = find_up_to(it.words) else return (span, it)
  place = Scanner(text[sentence.start..], at: span.start + up_to.start - sentence.start)
  if quantity.allows_ceiling(place) { return (span, it) }

  words = as_claim(it.words)
  var kept = Claim { ..it, was: it.was.map(first => as_claim(first)) }
  if edit kept.decision is :confirmed(link) {
    link.rounded_zeros = needed_zeros(words, link, original)
  }

  (Span { start: span.end - words.size, end: span.end }, kept)
}

// Where "up to" and the space after it are.
fn find_up_to(words: Str) -> Span? {
  for start in 0..words.size {
    var scanner = Scanner(words, at: start)
    if scanner.skip_words("up to") and scanner.skip_space() {
      return Span { start, end: scanner.at }
    }
  }

  none
}

// The claim begins after "up to", unless that joins a verb to its figure, as in "rose up to 12%".
fn as_claim(words: Str) -> Text {
  if wording.parse(words) is some(:quantity(said)) and said.movement is some(:before(_, _)) {
    return words
  }

  words[(find_up_to(words)?.end else 0)..]
}

// A ceiling's last zeros were taken as rounding. A plain figure's are exact if they can be.
fn needed_zeros(words: Str, link: Link, original: Table) -> Size {
  said = wording.parse(words) else return 0
  for rounded_zeros in 0..=min(link.rounded_zeros, proposals.most_zeros(said)) {
    if verdict.judge_in(original, said, Link { ..link, rounded_zeros }) is :holds {
      return rounded_zeros
    }
  }

  0
}
