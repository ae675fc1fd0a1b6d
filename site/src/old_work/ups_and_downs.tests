import ../testing/samples { homes, table_of }

const original = homes(12_000, elmton: 11_960)

fn linked(town: Str, rounded_zeros: Size) -> Decision {
  :confirmed(Link { source: :amount(:cell(town, "Homes")), rounded_zeros })
}

// The earlier page's claims are the parts of the text that are in square brackets.
fn marked_story(marked: Str, it: Claim = Claim {}) -> Story {
  var text = "", found = List<(Span, Claim)>()
  for part in marked.split(']') {
    (before, words) = part.cut('[')
    start = text.size + before.size
    text.add("{before}{words else ""}")
    if words is not none { found.push((Span { start, end: text.size }, it)) }
  }

  Story(text, found)
}

fn mended(marked: Str, it: Claim = Claim {}) -> Story {
  story = recut(marked_story(marked, it: it), table_of(original))
  expect story.text() == marked.replace("[", "").replace("]", "")
  story
}

fn claims(marked: Str) -> List<Text> { mended(marked).claims.map(it => it.words) }

test "a saved claim keeps its up to only where a new one would" {
  expect claims("[Up to £5] had [an up to 8% rise], and [rose up to 12%], in [at most 3].")
    == ["£5", "8% rise", "rose up to 12%", "at most 3"]

  expect claims("Waits of [up to 18] weeks [rose by up to 12%].")
    == ["up to 18", "rose by up to 12%"]
  expect claims("What it's made of\n[Up to 18] parts.") == ["18"]
}

test "zeros that were rounding only for a ceiling's sake become exact" {
  (town, saved_zeros, zeros) = each(("Ashby", 3, 0), ("Elmton", 3, 2), ("Elmton", 0, 0))
  story = mended("It had [up to 12,000].", it: Claim { decision: linked(town, saved_zeros) })
  expect story.claims[0].decision == linked(town, zeros)
}

test "any other claim is kept as it was" {
  it = Claim { decision: linked("Ashby", 3), was: "up to 9,000", is_late: true }
  expect mended("A total of [up to 12,000].", it: it).claims
    == [Claim { ..it, before: "A total of ", words: "up to 12,000" }]
}

test "a corrected claim's first words lose their up to as well" {
  story = mended("It had [up to 413].", it: Claim { was: "up to 412", decision: :dismissed })
  expect story.claims
    == [Claim { before: "It had up to ", words: "413", was: "412", decision: :dismissed }]
}

test "an up or a down that wasn't a claim becomes one, and is open" {
  it = Claim { decision: linked("Ashby", 0), is_late: true }
  story = mended("It went [up to 5], down from [9]. It was up from then.", it: it)
  expect story.claims.map(one => (one.words, one.decision is :open, one.is_late)) == [
    ("up", true, true), ("5", false, true), ("down", true, true), ("9", false, true),
    ("up", true, false),
  ]
}

test "mending a story a second time adds no claim" {
  story = mended("It went [up to 5], down from [9].")
  expect recut(story, table_of(original)).claims == story.claims
}

// Each has what the earlier page marked, and the words of its claims today. Those that end in a "+"
// are new.
const passages: List<(Text, Text)> = [
  ("It went [up to 12,000]. ", "up+|12,000"),
  ("It had [12,000], up from [9]. ", "12,000|up+|9"),
  ("Waits of [up to 18] weeks.\n", "up to 18"),
  ("It [rose up to 12%]. ", "rose up to 12%"),
  ("Café: [an up to 8% rise], ", "8% rise"),
  ("it was down from then. ", "down+"),
]

test "mending leaves each link on its own figure, and each new claim open" (picks: List<u8>) {
  chosen = picks.map(pick => passages[pick % passages.size])
  var earlier = marked_story(chosen.map(passage => passage.0).join(""))
  for index in 0..earlier.claims.size { earlier.decide(index, linked("Town {index}", 0)) }

  var wanted = List<(Text, Decision)>(), link_count = 0
  for passage in chosen {
    for words in passage.1.split('|') {
      if words.ends_with("+") {
        wanted.push((words.trim_suffix("+"), :open))
      } else {
        wanted.push((words, linked("Town {link_count}", 0)))
        link_count += 1
      }
    }
  }

  expect recut(earlier, table_of(original)).claims.map(it => (it.words, it.decision)) == wanted
}
