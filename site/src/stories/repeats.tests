import ../links/source { Source }
import ../testing/checking { after_linking, reviewed }
import ../testing/samples { cases }
import ./story { Mark }

fn are_repeats(one: Str, other: Str) -> Bool {
  expect wording.parse(one) is not none and wording.parse(other) is not none
  repeatable(Claim { words: one }) is some(first)
    and repeatable(Claim { words: other }) is some(second)
    and second.repeats(first)
}

// Each line has spellings of one figure, and no two lines have the same one.
const spellings = """
  48% | 48 percent | 48 per cent | forty-eight percent | 48.0% | up 48% | a 48% rise
  about 48 percent | About 48% | around 48% | roughly 48 pct
  nearly 48% | almost 48 percent
  48 percentage points
  48.1%
  4.8%
  -48% | −48 percent
  Nearly half | nearly half | almost one-half | nearly 50%
  half | 50% | one in two | five in 10 | halved
  a third | one-third | one in three
  33%
  doubled | twice | twofold | 2 times
  2%
  412 | four hundred and twelve | 0.412 thousand | rose by 412
  $412
  £412
  412%
  at least 412 | 412 or more | 412+
  more than 412 | over 412 | topped 412
  4.2 million | 4,200,000 | 4.20 million | 4.2m | 4200000
  4.2 billion | 4.2bn
  4.2 | 4.20
  $48
  100 | one hundred
  -100
  99.5
  2 million | two million
  """

test "two figures are repeats if they're spellings of one number, unit and hedge, and only then" {
  groups = spellings.lines().map(line => line.split_text(" | ").list())
  for at, group in groups {
    for other_at, other_group in groups {
      for one in group {
        for other in other_group {
          expect (one, other, are_repeats(one, other)) == (one, other, at == other_at)
        }
      }
    }
  }
}

test "a whole number with no unit has repeats from 100 up" {
  for number in -120..=120 {
    expect are_repeats("{number}", "{number}") == (number.abs() >= 100)
  }
}

test "a small count, a rank and a direction have no repeats" {
  words = each("ninety-one", "91.0", "about 90", "rose by 14", "highest", "third-largest", "fell")
  expect not are_repeats(words, words)
}

test "marked words have no repeats, even if they're a figure" {
  expect repeatable(Claim { words: "412", mark: Mark { meaning: "412" } }) is none
}

fn labels(of: Story, original: Str, revised: Str) -> List<Text> {
  reviewed(of, original, revised).map(item => "{item.status.label}")
}

fn labels_after_linking(text: Str, found: Source, cells: Str) -> List<Text> {
  labels(after_linking(text, found, cells, cells), cells, cells)
}

const ashby = Source.amount(:cell("Ashby", "Cases 2026"))

// The page proposes neither of these.
const gap = Source.change(:cell("Oakham", "Cases 2026"), :cell("Ashby", "Cases 2026"))
const shortfall = Source.change(:cell("Ashby", "Cases 2026"), :cell("Oakham", "Cases 2026"))

test "a repeat waits if the page proposes another source for it than the one that she linked" {
  elmton = Source.amount(:cell("Elmton", "Cases 2026"))
  expect labels_after_linking("It was 412. Ashby had 412.", elmton, cases())
    == ["Broken", "Proposed"]
}

test "a repeat waits if the search may have missed a source for it" {
  cells = "{cases()}\nOther,5,412\nOther,6,7"
  expect labels_after_linking("Ashby had 412. It was 412.", ashby, cells) == ["Holds", "Proposed"]
}

test "a repeat gets the tightest rounding at which it holds, whether or not it was proposed" {
  (found, offset) = each((ashby, 0), (gap, 700_000))
  text = "It was 4.2 million. It was 4,200,000. It was 4.20 million."
  for (written, revised, wanted) in [
    (4_230_000, 4_230_000, "Holds, Holds, Broken"),
    (4_230_000, 4_260_000, "Broken, Broken, Broken"),
    (4_200_000, 4_200_001, "Holds, Broken, Holds"),
  ] {
    // The other towns are large, so that nothing else rounds to these figures.
    [original, latest] = [written, revised].map(number => {
      "Town,Cases 2026\nAshby,{number + offset}\nElmton,900000\nOakham,700000"
    }) else panic("there are two")

    expect labels(after_linking(text, found, original, original), original, latest).join(", ")
      == wanted
  }
}

test "a repeat is rounded by the revision, if that's where its figure came from" {
  (original, revised) = (cases(), cases(ashby: 4_230_091))
  story = after_linking("It was 4.2 million. It was 4,200,000.", gap, original, revised)
  expect labels(story, original, revised) == ["Holds", "Holds"]
}

test "a wrong figure's repeats are broken with it" {
  expect labels_after_linking("The gap is 320. It was 320.", gap, cases()) == ["Broken", "Broken"]
}

test "a repeat with another direction only follows a change that went its way" {
  (lead, rest) =
    (each("It was 321.", "It fell by 321."), "It rose by 321. It was +321. It was 321.")
  expect labels_after_linking("{lead} A drop of 321. {rest}", shortfall, cases())
    == ["Holds", "Holds", "No source found", "No source found", "Holds"]
  expect labels_after_linking("It was 321. A drop of 321. {rest}", gap, cases())
    == ["Holds", "No source found", "Holds", "Holds", "Holds"]
  expect labels_after_linking("It was 412. It rose by 412.", ashby, cases())
    == ["Holds", "No source found"]
}

test "a sum is the same source in whichever order she chose its rows" {
  (figure, found) = each(
    ("764", Source.amount(:sum(["Elmton", "Ashby"], "Cases 2026"))),
    ("89%", Source.share(:sum(["Elmton", "Ashby"], "Cases 2026"), :total("Cases 2026"))),
    (
      "6.8%",
      Source.change(
        :sum(["Elmton", "Ashby"], "Cases 2025"),
        :sum(["Elmton", "Ashby"], "Cases 2026"),
      ),
    ),
  )

  expect labels_after_linking("It was {figure}. Ashby and Elmton had {figure}.", found, cases())
    == ["Holds", "Holds"]
}

test "a sum of other rows, or in another column, is another source" {
  other = each(
    Source.amount(:sum(["Oakham", "Ashby"], "Cases 2026")),
    Source.amount(:sum(["Oakham", "Elmton", "Ashby"], "Cases 2026")),
    Source.amount(:sum(["Elmton", "Ashby"], "Cases 2025")),
  )

  expect labels_after_linking("It was 764. Ashby and Elmton had 764.", other, cases())
    == ["Broken", "Proposed"]
}
