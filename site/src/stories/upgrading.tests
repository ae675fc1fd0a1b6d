import ../links/fixtures { table_of }
import ./story { Decision }

const homes = "Town,Homes\nAsh,12000\nElm,11960"

fn linked(town: Str, rounded_zeros: Size) -> Decision {
  :confirmed(Link { source: :amount(:cell(town, "Homes")), rounded_zeros })
}

// The earlier page's claims are the parts of the text that are in square brackets.
fn upgraded(marked: Str, it: Claim = Claim {}) -> Story {
  var text = "", found = List<(Span, Claim)>()
  for part in marked.split(']') {
    (before, words) = part.cut('[')
    start = text.size + before.size
    text.add("{before}{words else ""}")
    if words is not none { found.push((Span { start, end: text.size }, it)) }
  }

  story = upgrade(Story(text, found), table_of(homes))
  expect story.text() == text
  story
}

fn claims(marked: Str) -> List<Text> { upgraded(marked).claims.map(it => it.words) }

test "a saved claim keeps its up to only where a new one would" {
  expect claims("[Up to £5] had [an up to 8% rise], and [rose up to 12%], in [at most 3].")
    == ["£5", "8% rise", "rose up to 12%", "at most 3"]

  expect claims("Waits of [up to 18] weeks [rose by up to 12%].")
    == ["up to 18", "rose by up to 12%"]
  expect claims("What it's made of\n[Up to 18] parts.") == ["18"]
}

test "zeros that were rounding only for a ceiling's sake become exact" {
  (town, saved_zeros, zeros) = each(("Ash", 3, 0), ("Elm", 3, 2), ("Elm", 0, 0))
  story = upgraded("It had [up to 12,000].", it: Claim { decision: linked(town, saved_zeros) })
  expect story.claims[0].decision == linked(town, zeros)
}

test "any other claim is kept as it was" {
  it = Claim { decision: linked("Ash", 3), was: "up to 9,000", is_late: true }
  expect upgraded("A total of [up to 12,000].", it: it).claims
    == [Claim { ..it, before: "A total of ", words: "up to 12,000" }]
}

test "a corrected claim's first words lose their up to as well" {
  story = upgraded("It had [up to 413].", it: Claim { was: "up to 412", decision: :dismissed })
  expect story.claims
    == [Claim { before: "It had up to ", words: "413", was: "412", decision: :dismissed }]
}

test "an up or a down that wasn't a claim becomes one, and is open" {
  it = Claim { decision: linked("Ash", 0), is_late: true }
  story = upgraded("It went [up to 5], down from [9]. It was up from then.", it: it)
  expect story.claims.map(one => (one.words, one.decision is :open, one.is_late)) == [
    ("up", true, true), ("5", false, true), ("down", true, true), ("9", false, true),
    ("up", true, false),
  ]
}

test "upgrading a story a second time adds no claim" {
  story = upgraded("It went [up to 5], down from [9].")
  expect upgrade(story, table_of(homes)).claims == story.claims
}
