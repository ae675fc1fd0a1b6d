// An earlier page read every "up to" as a ceiling, and had no claim for an "up" or a "down" by
// itself. This gives what it saved the claims that those words have today.
import ../links/rounding
import ../links/verdict { Link }
import ../stories/placing { Mention }
import ../stories/story { Claim, Decision, Story, is_kept }
import ../tables/reader
import ../tables/table { Table }
import ../words/finder
import ../words/quantity
import ../words/scanner { Scanner }
import ../words/sentences { Span }
import ../words/wording

pub fn mend(edit story: Story, original: Str) {
  claim story == old story or keeps_text_and_links(old story, story)

  from = reader.read(original) catch _ { return }
  story = recut(story, from)
}

// Whether the story has a claim that ends at this place in the text, and keeps this decision.
spec fn keeps(story: Story, end: Int, decision: Decision) -> Bool {
  any at, it in story.claims { story.end_of(at) == end and is_kept(decision, it.decision) }
}

// Whether this decision comes from a claim of the story that ends at this place.
spec fn had(story: Story, end: Int, decision: Decision) -> Bool {
  any at, it in story.claims { story.end_of(at) == end and is_kept(it.decision, decision) }
}

pub spec fn keeps_text_and_links(earlier: Story, now: Story) -> Bool {
  // The text is the same, each claim keeps its place and its link, and any other claim is open.
  now.characters() == earlier.characters()
    and (every at, it in earlier.claims { keeps(now, earlier.end_of(at), it.decision) })
    and every at, it in now.claims {
      it.decision is :open or had(earlier, now.end_of(at), it.decision)
    }
}

fn recut(earlier: Story, original: Table) -> Story {
  claim keeps_text_and_links(earlier, result)

  text = earlier.text()
  var found = List<(Span, Claim)>()
  for index, mention in placing.mentions(earlier) {
    invariant found.size == index
    invariant every at, entry in found {
      entry.0.end == earlier.end_of(at) and is_kept(earlier.claims[at].decision, entry.1.decision)
    }

    found.push(without_false_ceiling(earlier.claims[index], mention, text, original))
  }

  add_directions(edit found, text)
  Story(text, found.sorted_by(entry => entry.0.start))
}

// An "up" or a "down" by itself used not to be a claim. It's left for the editor to confirm.
fn add_directions(edit found: List<(Span, Claim)>, text: Str) {
  claim (old found).is_prefix_of(found)
  claim every at in (old found).size..found.size { found[at].1.decision is :open }

  for sentence in sentences.sentences(text) {
    is_late = found.any(((span, it)) => sentence.has(span.start) and it.is_late)
    for within in finder.find(sentence.of(text), finder.Hints {}) {
      span = Span { start: sentence.start + within.start, end: sentence.start + within.end }
      is_direction = wording.parse(span.of(text)) is some(:trend(word)) and word.role == :adverb
      if is_direction and not found.any(((other, _)) => other.has(span.start)) {
        found.push((span, Claim { is_late }))
      }
    }
  }
}

// Every "up to" used to be a ceiling, and part of its figure's claim.
fn without_false_ceiling(it: Claim, mention: Mention, text: Str, original: Table) -> (Span, Claim) {
  claim result.0.end == mention.span.end and is_kept(it.decision, result.1.decision)

  (span, sentence) = (mention.span, mention.sentence)
  up_to = find_up_to(it.words) else return (span, it)
  place = Scanner(text[sentence.start..], at: span.start + up_to.start - sentence.start)
  if quantity.allows_ceiling(place) { return (span, it) }

  words = as_claim(it.words)
  var kept = Claim { ..it, was: it.was.map(first => as_claim(first)) }
  if edit kept.decision is :confirmed(link) {
    link.rounded_zeros = needed_zeros(words, link, original)
  }

  (Span { start: span.end - words.size, end: span.end }, kept)
}

// Where "up to" and the space after it are.
fn find_up_to(words: Str) -> Span? {
  for start in 0..words.size {
    var scanner = Scanner(words, at: start)
    if scanner.skip_words("up to") and scanner.skip_space() {
      return Span { start, end: scanner.at }
    }
  }

  none
}

// The claim begins after "up to", unless that joins a verb to its figure, as in "rose up to 12%".
fn as_claim(words: Str) -> Text {
  if wording.parse(words) is some(:quantity(said)) and said.movement is some(:before(_, _)) {
    return words
  }

  words[(find_up_to(words)?.end else 0)..]
}

// A ceiling's last zeros were taken as rounding. A plain figure's are exact if they can be.
fn needed_zeros(words: Str, link: Link, original: Table) -> Size {
  claim result <= link.rounded_zeros

  said = wording.parse(words) else return 0
  rounding.tightest(said, link, original, 0, min(link.rounded_zeros, rounding.most_zeros(said)))
    else 0
}
