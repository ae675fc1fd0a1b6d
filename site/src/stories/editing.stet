// Finds the claims in a story's text, and keeps the editor's work when she changes that text.
import ../tables/names
import ../tables/table { Table }
import ../words/finder
import ../words/sentences { Span }
import ../words/wording
import ./story { Claim, Decision, Story }

pub spec fn is_inherited(decision: Decision, earlier: Story) -> Bool {
  decision is :open or any it in earlier.claims { it.decision == decision }
}

// A sentence that's unchanged keeps its claims and their links. Any other starts afresh, since a
// new name or verb could make an old link the wrong one. So does a sentence that's there twice.
pub fn rewrite(earlier: Story, text: Str, original: Table, is_late: Bool = false) -> Story {
  claim result.characters() == text.bytes

  // It settles nothing that the editor hadn't.
  claim every it in result.claims { is_inherited(it.decision, earlier) }

  known = claims_by_sentence(earlier)
  hints = finder.Hints { numbers: year_like_numbers(original), labels: numbered_labels(original) }
  all = sentences.sentences(text)
  copies = all.group_by(sentence => "{sentence.of(text)}")
  var found = List<(Span, Claim)>()
  for sentence in all {
    words = sentence.of(text)
    claims = if known.get(words) is some([kept]) and copies.get(words)?.size == 1 {
      copy kept
    } else {
      finder.find(words, hints).map(span => (span, Claim { is_late }))
    }

    for (span, it) in claims {
      found.push((Span { start: sentence.start + span.start, end: sentence.start + span.end }, it))
    }
  }

  Story(text, found)
}

// For each time that a sentence occurs, its claims and where they are within it.
fn claims_by_sentence(story: Story) -> Map<Text, List<List<(Span, Claim)>>> {
  claim every _, copies in result {
    every claims in copies {
      every entry in claims { is_inherited(entry.1.decision, story) }
    }
  }

  (text, spans) = (story.text(), story.spans())
  var found = Map<Text, List<List<(Span, Claim)>>>()
  for sentence in sentences.sentences(text) {
    // A correction can shorten a wrapped line until it seems to end, in the middle of a claim.
    if spans.any(span => span.crosses(sentence.start) or span.crosses(sentence.end)) { continue }

    var inside = List<(Span, Claim)>()
    for index, span in spans {
      if not sentence.has(span.start) { continue }
      within = Span { start: span.start - sentence.start, end: span.end - sentence.start }
      inside.push((within, story.claims[index]))
    }

    // An earlier page may have saved one claim where there are now two.
    if inside.any(entry => wording.parse(entry.1.words) is none) { continue }

    found.get_or_insert(sentence.of(text), []).push(inside)
  }

  found
}

fn year_like_numbers(original: Table) -> Set<Int> {
  var found = Set<Int>()
  for row in original.rows {
    for at, cell in row.cells {
      number = cell.text.replace(",", "").to_int() else continue
      if finder.is_year(number) and not original.columns[at].name.lower_ascii().contains("year") {
        found.add(number)
      }
    }
  }

  for column in original.columns {
    total = column.sum?.rounded(:half_up).to_int() else continue
    if finder.is_year(total) { found.add(total) }
  }

  found
}

// Each word of a name that has a number after it, with that number.
fn numbered_labels(original: Table) -> Set<Text> {
  var found = Set<Text>()
  for name in original.names(:row) + original.names(:column) {
    words = names.words(name)
    for at in 1..words.size {
      if words[at].to_int() is not none { found.add("{words[at - 1]} {words[at]}") }
    }
  }

  found
}
