// Finds the claims in a story's text, and keeps the editor's work when she changes that text.
import ../tables/names
import ../tables/table { Table }
import ../words/finder
import ../words/sentences { Span }
import ./story { Claim, Decision, Story }

pub spec fn is_inherited(decision: Decision, earlier: Story) -> Bool {
  decision is :open or any it in earlier.claims { it.decision == decision }
}

// A sentence that's unchanged keeps its claims and their links. Any other starts afresh, since a
// new name or verb could make an old link the wrong one.
pub fn rewrite(earlier: Story, text: Str, original: Table, is_late: Bool = false) -> Story {
  claim result.characters() == text.bytes

  // It settles nothing that the editor hadn't.
  claim every it in result.claims { is_inherited(it.decision, earlier) }

  hints = finder.Hints { numbers: year_like_numbers(original), labels: numbered_labels(original) }
  (old_text, spans) = (earlier.text(), earlier.spans())
  (before, now) = (occurrences(old_text), occurrences(text))
  var found = List<(Span, Claim)>()
  for sentence in now {
    kept = if counterpart(sentence, now, before) is some(was) {
      claims_in(earlier, spans, was)
    } else {
      none
    }

    claims = kept else finder.find(sentence.words, hints).map(span => (span, Claim { is_late }))
    for (span, it) in claims {
      found.push(
        (Span { start: sentence.span.start + span.start, end: sentence.span.start + span.end }, it)
      )
    }
  }

  Story(text, found)
}

// A sentence, with the text of the paragraph that it's in.
data Occurrence { span: Span, words: Str, paragraph: Str }

fn occurrences(text: Str) -> List<Occurrence> {
  sentences.paragraphs(text).flat_map(paragraph => {
    sentences.sentences_in(text, paragraph)
      .map(span => Occurrence { span, words: span.of(text), paragraph: paragraph.of(text) })
  })
}

// Where the sentence was before the edit. One that's repeated is known by its paragraph, and by its
// turn among the copies there, if there are as many as there were.
fn counterpart(sentence: Occurrence, now: [Occurrence], before: [Occurrence]) -> Span? {
  var copies = now.filter(it => it.words == sentence.words)
  var old_copies = before.filter(it => it.words == sentence.words)
  if copies.size != 1 or old_copies.size != 1 {
    copies.retain(it => it.paragraph == sentence.paragraph)
    old_copies.retain(it => it.paragraph == sentence.paragraph)
  }

  if copies.size != old_copies.size { return none }
  old_copies[try copies.find(sentence)].span
}

// A sentence's claims and where they are within it, unless it has to be searched afresh.
fn claims_in(story: Story, spans: [Span], sentence: Span) -> List<(Span, Claim)>? {
  claim every entry in result else [] { is_inherited(entry.1.decision, story) }

  // A correction can shorten a wrapped line until it seems to end, in the middle of a claim.
  if spans.any(span => span.crosses(sentence.start) or span.crosses(sentence.end)) { return none }

  var inside = List<(Span, Claim)>()
  for index, span in spans {
    if not sentence.has(span.start) { continue }

    // An earlier page may have saved one claim where there are now two.
    if story.claims[index].said() is none { return none }
    within = Span { start: span.start - sentence.start, end: span.end - sentence.start }
    inside.push((within, story.claims[index]))
  }

  inside
}

fn year_like_numbers(original: Table) -> Set<Int> {
  var found = Set<Int>()
  for row in original.rows {
    for at, cell in row.cells {
      number = cell.text.replace(",", "").to_int() else continue
      heading = original.columns[at].name

      // A long ranked list has every year among its positions.
      if names.is_position(heading) and number <= original.rows.size { continue }
      if finder.is_year(number) and not heading.lower_ascii().contains("year") { found.add(number) }
    }
  }

  for column in original.columns {
    total = column.sum?.rounded(:half_up).to_int() else continue
    if finder.is_year(total) { found.add(total) }
  }

  found
}

// Each word of a name that has a number after it, with that number.
fn numbered_labels(original: Table) -> Set<Text> {
  var found = Set<Text>()
  for name in original.names(:row) + original.names(:column) {
    words = names.words(name)
    for at in 1..words.size {
      if words[at].to_int() is not none { found.add("{words[at - 1]} {words[at]}") }
    }
  }

  found
}
