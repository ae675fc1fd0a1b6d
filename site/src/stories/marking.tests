import json
import ../links/corrections
import ../links/source { Source }
import ../links/verdict { Link }
import ../testing/checking { corrected_story, fresh, linked, marked, reviewed, span_of }
import ../testing/samples { cases, one_of, table_of }

const passed = "Ashby passed 400 cases. Its count rose 37% in a year."

fn standing(of: Story, original: Str, revised: Str) -> List<Text> {
  reviewed(of, original, revised).map(item => "{item.words}: {item.status.label}")
}

test "a mark replaces the claims that it takes in, and they come back unconfirmed" {
  story = linked(passed, cases(ashby: 400).replace("300", "292"))
  with_mark = marked(story, "passed 400", "more than 400", cases())
  expect standing(with_mark, cases(), cases(ashby: 401))[0] == "passed 400: Holds"
  expect standing(with_mark, cases(), cases(ashby: 400))[0] == "passed 400: Broken"
  expect with_mark.claims[1] == story.claims[1] and story.claims[0].decision is :confirmed(_)
  expect unmark(with_mark, 0, table_of(cases())).claims
    == [Claim { ..story.claims[0], decision: :open }, story.claims[1]]
}

test "a run is refused unless it's whole words and whole claims, in one sentence" {
  story = linked(passed, cases())
  expect ["count rose", "37% in", "cases. Its", "assed", "pass", " passed", "year.", ""].map(
    words => refusal(story, span_of(words, passed))
  )
    == [
      some(:cuts_claim("rose 37%")), some(:cuts_claim("rose 37%")), some(:two_sentences),
      some(:part_of_word), some(:part_of_word), some(:part_of_word), some(:part_of_word),
      some(:part_of_word),
    ]
}

test "a meaning is refused unless it's one claim" {
  typed = each("lots", "rose and fell", "", "fell below 5%", "climbed up to 412", "up to", "fewer")
  expect mark(linked(passed, cases()), span_of("passed", passed), typed) fails Refusal.unreadable
}

const claims: List<Text> = [
  "highest", "Second-Lowest", "steepest rise", "rose", "rose 37%", "about 400", "more than 400",
  "nearly half", "48%", "412", "up to 412", "rose by up to 40%", "37% higher", "1.4 times",
]

test "a meaning is proposed and judged as if the story had been written with it" (
  pick: u8,
  ashby: u16,
) {
  (meaning, lead) = (one_of(claims, pick), each("saw", "saw a count of"))
  written = linked("In 2026 Ashby {lead} {meaning}, they say.", cases())
  own = marked(
    linked("In 2026 Ashby {lead} such things, they say.", cases()),
    "such things",
    " {meaning} ",
    cases(),
  )

  [hers, plain] = [own, written].map(story => {
    reviewed(story, cases(), cases(ashby: 250 + ashby % 300)).map(it => (it.proposals, it.status))
  }) else panic("there are two")

  expect hers == plain and not hers[0].0.is_empty()
}

test "any runs can be marked and then removed, which leaves the story as it was" (
  runs: List<(u8, u8)>,
) {
  text = "“Ashby’s  412—up 37%—leads,” (nearly\nhalf). Café: -4, 10%-15% or £3m."
  first = fresh(text, cases())
  words = whole_words.find(text, first.spans())
  var story = copy first
  for (from, length) in runs[..min(runs.size, 8)] {
    start = Int(from) % words.size
    run = Span {
      start: words[start].start,
      end: words[min(start + length % 4, words.size - 1)].end,
    }

    story = mark(story, run, "doubled") catch _ { continue }
    expect story.text() == text and story.spans().has(run)
  }

  expect json.decode<Story>(json.encode(story)) == story
  while story.claims.find_where(it => it.mark is not none) is some(index) {
    story = unmark(story, index, table_of(cases()))
  }

  expect story == first
}

test "a mark survives an edit just if its sentence does" {
  story = marked(linked("Ashby leads. Sad.", cases()), "leads", "highest", cases())
  edited = editing.rewrite(story, "Hello. Ashby leads.", table_of(cases()))
  expect edited.claims == [Claim { ..story.claims[0], before: "Hello. Ashby " }]
  expect editing.rewrite(story, "Ashby still leads. Sad.", table_of(cases())).claims.is_empty()
}

test "words are late if their sentence was written after the revision, whenever they're marked" {
  text = "Ashby leads. Elmton trails."
  story = linked(text, cases())
  expect ["leads", "trails"].map(words => {
    mark(story, span_of(words, text), "highest", early_text: "Ashby leads.").claims[0].is_late
  }) == [false, true]
}

test "more and less compare two numbers that aren't proposed, and a tie breaks both" {
  (meaning, ashby) = (each("more", "Less"), each(351, 352, 353))
  var story = marked(linked("Ashby tops Elmton.", cases()), "tops", meaning, cases())
  expect standing(story, cases(), cases(ashby: ashby)) == ["tops: No source found"]
  against = Link { source: :change(:cell("Elmton", "Cases 2026"), :cell("Ashby", "Cases 2026")) }
  story.decide(0, :confirmed(against))
  holds = if meaning == "more" { ashby > 352 } else { ashby < 352 }
  expect standing(story, cases(), cases(ashby: ashby))
    == ["tops: {if holds { "Holds" } else { "Broken" }}"]
}

test "her claim is never corrected, and says what's true now" {
  (meaning, ashby, wanted) = each(
    ("highest", 340, "second-highest"),
    ("highest", 352, "joint-highest"),
    ("about 400", 900, "about 900"),
    ("rose", 250, "fell"),
    ("rose", 300, "300 → 300 = 0"),
    ("rose 37%", 250, "fell 17%"),
    ("steepest rise", 250, "Ashby has no rise to rank."),
  )

  // Her words could be read too, which mustn't earn them a correction.
  story = marked(linked("In 2026 Ashby had 99.", cases()), "99", meaning, cases())
  item = reviewed(story, cases(), cases(ashby: ashby))[0]
  expect item.status == :broken and item.corrections.is_empty()
  expect corrected_story(story, cases(), cases(ashby: ashby)) == story.text()
  expect item.said() is some(said)
    and item.link is some(link)
    and corrections.truth(said, link, table_of(cases(ashby: ashby))) == wanted
}

test "a broken comparison says which way it is now" {
  against = Source.change(:cell("Elmton", "Cases 2026"), :cell("Ashby", "Cases 2026"))
  said = meanings.read("more") else panic("it's a meaning")
  expect [351, 352].map(
    ashby => corrections.truth(said, Link { source: against }, table_of(cases(ashby: ashby)))
  ) == ["less", "a tie"]
}

test "a figure is left out of the bulk action while a mark in its sentence is wrong" {
  jobs = "Month,Hiring\nFebruary,90000\nMarch,150000\nApril,100000\nMay,110000"
  text = "Hiring peaked in March at 150,000. March had 150,000."
  story = marked(linked(text, jobs), "peaked", "highest", jobs)
  (may, wanted) =
    each(("158000", "150,000"), ("*", "150,000"), ("120000", "150,000"), ("119999", "120,000"))
  expect corrected_story(story, jobs, jobs.replace("150000", "120000").replace("110000", may))
    == "Hiring peaked in March at {wanted}. March had 120,000."
}

test "a new meaning keeps the source just if it can be about that" {
  (was, now, status) = each(
    ("highest", "second-highest", "Broken"),
    ("highest", "largest", "Holds"),
    ("highest", "ranked first", "Holds"),
    ("highest", "lowest", ""),
    ("highest", "steepest rise", ""),
    ("highest", "412", ""),
    ("best", "second-best", "Broken"),
    ("best", "worst", ""),
    ("steepest rise", "fastest", "Holds"),
    ("steepest rise", "steepest fall", ""),
    ("steepest rise", "highest", ""),
    ("rose", "fell", "Broken"),
    ("rose", "rose 37%", "Holds"),
    ("rose", "more", "Holds"),
    ("rose 37%", "doubled", "Broken"),
    ("rose 37%", "highest", ""),
    ("more than 400", "412", "Holds"),
    ("more than 400", "400", "Broken"),
    ("412", "about 400", "Holds"),
    ("412", "rose", ""),
    ("412", "rose 412", ""),
    ("412", "more", ""),
    ("412", "more than half", ""),
    ("48%", "nearly half", "Holds"),
    ("48%", "doubled", ""),
  )

  story = marked(linked("In 2026 Ashby did it.", cases()), "did it", was, cases())
  retyped = retype(story, 0, "was so", now, table_of(cases()))
  item = reviewed(retyped, cases(), cases())[0]
  expect story.claims[0].decision is :confirmed(_) and retyped.text() == "In 2026 Ashby was so."
  expect item.meaning == now and status == if item.status.is_open { "" } else { item.status.label }
}

test "new words have to be there, and in one sentence" {
  story = marked(linked(passed, cases()), "passed 400", "more than 400", cases())
  latest = table_of(cases())
  expect retype(story, 0, " ", "400", latest) fails Refusal.no_words
  expect retype(
    story,
    0,
    each("slowed. It had 400", "had\n400"),
    "400",
    latest,
  ) fails Refusal.two_sentences
}

test "removing a mark whose words were retyped finds the claims in its new words" {
  story = marked(linked(passed, cases()), "passed 400", "more than 400", cases())
  latest = table_of(cases())
  removed = unmark(retype(story, 0, "has just passed 90", "more than 90", latest), 0, latest)
  expect removed.claims.map(it => it.words) == ["90", "rose 37%"]
    and removed.claims[0].decision is :open
}

test "a retyped figure isn't lost with its mark, though it would join the claim before it" {
  latest = table_of(cases())
  story = marked(linked("Ashby rose a lot.", cases()), "a lot", "37%", cases())
  expect unmark(retype(story, 1, "38%", "38%", latest), 1, latest).claims.map(it => it.words)
    == ["rose", "38%"]
}
