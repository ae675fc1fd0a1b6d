import ../links/verdict { Link }
import ../testing/checking { fresh }
import ../testing/samples { cases_and_jobless, table_of }
import ./typeset

const link = Link { source: :row_count }

fn confirmed(story: Story) -> List<Text> {
  story.claims.filter(it => it.decision is :confirmed(_)).map(it => it.words)
}

fn all_confirmed(text: Str) -> Story {
  var story = fresh(text, cases_and_jobless)
  for index in 0..story.claims.size { story.decide(index, :confirmed(link)) }
  story
}

test "a correction changes its own claim, and not the same figure elsewhere" {
  var story = fresh("Café  412, and 412.\n\n\t“412” again ", cases_and_jobless)
  story.accept(1, "1,398")
  expect story.text() == "Café  412, and 1,398.\n\n\t“412” again "
  expect story.spans().map(span => "{span.of(story.text())}") == ["412", "1,398", "412"]
}

test "a claim remembers its first words, until it has them again" {
  var story = fresh("It had 412.", cases_and_jobless)
  story.accept(0, "398")
  story.accept(0, "377")
  expect story.claims[0].was == "412"
  story.accept(0, "412")
  expect story.claims[0].was is none
}

test "confirming all at once passes over a claim with several sources, or none" {
  var story = fresh("It had 5, 6, 7 and 8.", cases_and_jobless)
  story.decide(3, :dismissed)
  story.confirm_sole_sources([[link], [link, link], [], [link]], [0, 1, 2, 3])
  expect confirmed(story) == ["5"]
}

test "only sentences that haven't changed keep their links, wherever they've moved" {
  story = all_confirmed("Ash had 410. Elm had 352. Oak had 168.")
  edited = rewrite(
    story,
    "A headline\nOak had 168. Yew had 352. Ash had 410.",
    table_of(cases_and_jobless),
  )
  expect edited.claims.map(it => it.words) == ["168", "352", "410"]
  expect confirmed(edited) == ["168", "410"]
}

test "a sentence that has been copied doesn't lend its link to the copy" {
  edited =
    rewrite(all_confirmed("It had 410."), "It had 410. It had 410.", table_of(cases_and_jobless))
  expect edited.claims.size == 2 and confirmed(edited).is_empty()
}

test "a corrected claim survives an edit, even if the finder would pass over its new words" {
  var story = all_confirmed("Ash lost two.")
  story.accept(0, "one")
  expect confirmed(rewrite(story, "Ash lost one. Sad.", table_of(cases_and_jobless))) == ["one"]
}

test "the table's names and numbers help to find the claims" {
  story = rewrite(Story(), "Ward 3 had 1987 in 2026.", table_of("Ward,N\nWard 3,1987\nWard 4,5"))
  expect story.claims.map(it => it.words) == ["1987"]
}

// The correction leaves the first line too short to look wrapped, so the sentence ends inside a
// claim.
fn with_a_split_claim() -> Story {
  var story = all_confirmed("Ash had 1,000 cases in the year, and that was nearly\nhalf of them.")
  story.accept(0, "98")
  story
}

test "a claim that a correction has split across two lines isn't lost in an edit" {
  story = with_a_split_claim()
  edited = rewrite(story, "{story.text()} Sad.", table_of(cases_and_jobless))
  expect edited.claims.map(it => it.words) == ["98", "half"] and confirmed(edited).is_empty()
}

test "a claim that a correction has split across two lines is drawn once" {
  story = with_a_split_claim()
  runs =
    typeset.paragraphs(story).flat_map(paragraph => paragraph.sentences).flat_map(it => it.runs)
  drawn = runs.map(run => match run {
    :text(words) => words
    :mention(index) => story.claims[index].words
  })

  expect drawn.join("") == story.text()
}

test "saving a story as it was keeps the links of a sentence that's in it twice" {
  story = all_confirmed("Ash had 410.\n\nIt's a lot. Ash had 410.")
  expect confirmed(rewrite(story, story.text(), table_of(cases_and_jobless))) == ["410", "410"]
}

const few_sentences: List<Text> = ["Ash had 410.", "It had 352.", "Sad."]

test "a paragraph that an edit leaves alone keeps each link in its place" (
  picks: List<(u8, u8)>,
  edited: u8,
  is_removed: Bool,
) {
  var paragraphs = picks[..min(picks.size, 5)].map(((one, other)) => {
    "{few_sentences[one % 3]} {few_sentences[other % 3]}"
  })

  // Each claim has a link of its own, so that two can't change places unnoticed.
  own = "Oak had 168. It had 352."
  at = Int(edited) % (paragraphs.size + 1)
  var story =
    fresh((paragraphs[..at].list() + [own] + paragraphs[at..].list()).join("\n"), cases_and_jobless)
  for index in 0..story.claims.size {
    story.decide(index, :confirmed(Link { ..link, rounded_zeros: index }))
  }

  first = fresh(paragraphs[..at].join("\n"), cases_and_jobless).claims.size
  var wanted = story.claims.map(it => it.decision)
  wanted.remove_range(first, first + 2)
  if not is_removed { paragraphs.insert(at, "Yew is fine. Sad.") }
  expect rewrite(story, paragraphs.join("\n"), table_of(cases_and_jobless)).claims
      .map(it => it.decision)
    == wanted
}

test "a year isn't a claim for being a position in a long ranked list" {
  rows = List.filled_by(2030, at => "{at + 1},Town {at},{9000 - at}").join("\n")
  expect rewrite(Story(), "It opened in 2026.", table_of("Rank,Town,Cases\n{rows}")).claims
    .is_empty()
}
