// Takes a story through the finder, the search and the review, as the page does.
import ../links/explain
import ../links/source { Source }
import ../links/verdict { Link }
import ../proposals/by_hand
import ../proposals/naming
import ../proposals/proposals { Search }
import ../stories/bulk
import ../stories/editing
import ../stories/marking
import ../stories/placing
import ../stories/repeats
import ../stories/review { Item }
import ../stories/sourcing
import ../stories/story { Claim, Story }
import ../tables/table { Table }
import ../words/sentences { Span }
import ./samples { revision_of, said, table_of }

// This is the one place where the tests do what desk.stet does.
pub fn review_in(of: Story, original: Table, latest: Table) -> List<Item> {
  (text, all) = (of.text(), placing.mentions(of))
  rows = naming.rows_in(text, original, latest)
  late = if all.any(mention => mention.is_late) { some(Search(latest, rows)) } else { none }
  proposed = sourcing.propose(text, all, rows, Search(original, rows), late)
  review.review(of, all, proposed, original, latest)
}

pub fn reviewed(of: Story, original: Str, revised: Str) -> List<Item> {
  review_in(of, table_of(original), revision_of(original, revised))
}

// A story that has just been pasted.
pub fn fresh(text: Str, cells: Str) -> Story { editing.rewrite(Story(), text, table_of(cells)) }

// The claims of such a story.
pub fn pasted(text: Str, cells: Str) -> List<Item> { reviewed(fresh(text, cells), cells, cells) }

pub fn sources(item: Item) -> List<Text> {
  item.proposals.map(proposal => explain.title(proposal.link.source))
}

// Each claim that confirming in bulk would link, with its source.
pub fn clear_matches(text: Str, cells: Str) -> List<Text> {
  pasted(text, cells)
    .filter(item => item.is_clear())
    .map(item => "{item.words}: {sources(item)[0]}")
}

// The editor takes the first proposal for each claim that has one.
pub fn linked(text: Str, original: Str) -> Story {
  var story = fresh(text, original)
  for item in reviewed(story, original, original) {
    if item.proposals.first() is some(best) { story.decide(item.index, :confirmed(best.link)) }
  }

  story
}

// The story, once its first claim has been linked by hand and its repeats have followed.
pub fn after_linking(text: Str, found: Source, original: Str, revised: Str) -> Story {
  var story = fresh(text, original)
  (first, latest) = (table_of(original), revision_of(original, revised))
  items = review_in(story, first, latest)
  story.decide(0, :confirmed(by_hand.link(found, said(items[0].words), first)))
  count = repeats.confirm(edit story, [0], items, first, latest)
  expect count == story.claims.count(it => it.decision is not :open) - 1
  expect story.text() == text
  story
}

pub fn span_of(words: Str, text: Str) -> Span {
  start = text.bytes.find_bytes(words) else panic("the story has {words}")
  Span { start, end: start + words.size }
}

// The editor marks these words, and takes the first proposal for them if there is one.
pub fn marked(of: Story, words: Str, meaning: Str, original: Str) -> Story {
  run = span_of(words, of.text())
  var story = marking.mark(of, run, meaning) catch why { panic("{why.message()}") }
  index = story.spans().find(run) else panic("the words are a claim")
  if reviewed(story, original, original)[index].proposals.first() is some(best) {
    story.decide(index, :confirmed(best.link))
  }

  story
}

// Each claim's words and its status, once it's linked and the table has been revised.
pub fn verdicts(text: Str, original: Str, revised: Str) -> List<Text> {
  reviewed(linked(text, original), original, revised)
    .map(item => "{item.words}: {item.status.label}")
}

// The story, once it's linked and all its corrections have been accepted.
pub fn corrected(text: Str, original: Str, revised: Str) -> Text {
  corrected_story(linked(text, original), original, revised)
}

pub fn corrected_story(take of: Story, original: Str, revised: Str) -> Text {
  var story = of
  bulk.accept_routine_corrections(edit story, table_of(original), revision_of(original, revised))
  story.text()
}

// A story of one claim, linked to this source.
pub fn judged(found: Source, words: Str, original: Str, revised: Str) -> Item {
  it = Claim { decision: :confirmed(Link { source: found }) }
  reviewed(Story(words, [(Span { start: 0, end: words.size }, it)]), original, revised)[0]
}
