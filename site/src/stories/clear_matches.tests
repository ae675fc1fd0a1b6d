// When a rank, or a direction with no figure, is confirmed in bulk.
import ../links/inputs
import ../testing/checking { clear_matches, pasted }
import ../testing/samples { cases, jobs, one_of }

const votes = """
  Candidate,Votes 2022,Votes 2026
  Maria Alvarez,41000,48212
  Tom Brooks,44000,46905
  Lee Chen,12000,9870
  """

test "one whose sentence doesn't name its source is proposed, but isn't a clear match" {
  (text, cells) = each(
    ("Hiring was highest in the spring.", jobs()),
    ("Brooks's vote rose.", votes),
    ("Elmton had the highest count in 2026.", cases()),
  )

  expect pasted(text, cells).map(item => (item.status, item.is_clear())) == [(:proposed, false)]
}

test "a row that the sentence before named is enough for a figure, but not for a rank" {
  expect clear_matches("Tom Brooks had 46,905 votes. Alvarez had the most.", votes)
    == ["46,905: Tom Brooks: Votes 2026"]
  expect clear_matches("Tom Brooks is glad. He had 46,905 votes.", votes)
    == ["46,905: Tom Brooks: Votes 2026"]
}

test "one whose sentence names its source is still a clear match" {
  (text, cells, wanted) = each(
    ("Unemployment was highest in May.", jobs(), "May 2026: Unemployment rate, from the top"),
    ("Tom Brooks's vote rose.", votes, "Tom Brooks: Votes 2022 to Votes 2026"),
    ("Elmton had the highest count in 2025.", cases(), "Elmton: Cases 2025, from the top"),
    ("Ashby had the highest count.", cases(), "Ashby: Cases 2026, from the top"),
  )

  expect clear_matches(text, cells).map(line => line.cut_text(": ").1) == [wanted]
}

// The last is the total, if the table has one.
const places: List<Text> = ["Ashby", "North Ashby", "Elmton", "East England", "England Total"]

data Counts { earlier: u8, later: u8 }

data Draft {
  counts: [Counts; 4],
  has_total: Bool,
  headings: u8,
  before: u8,
  named: [u8; 2],
  words: u8,
  year: u8,
}

// Few values make for ties and for rows that don't move.
fn Draft.cells(self) -> Text {
  counts = @counts.map(it => (1 + it.earlier % 4, 1 + it.later % 4))
  var rows = List.filled_by(4, at => "{places[at]},{counts[at].0},{counts[at].1}")
  if @has_total {
    rows.push("{places[4]},{counts.sum(it => Int(it.0))},{counts.sum(it => Int(it.1))}")
  }

  top = one_of(["Cases 2025,Cases 2026", "Before,After", "Cases,Change 2024 to 2025"], @headings)
  "Town,{top}\n{rows.join("\n")}"
}

test "a sole source is a clear match just if the sentence names its row, and no other year" (
  draft: Draft,
) {
  named = draft.named.map(pick => one_of(places + ["it", "it"], pick))
  year = one_of(["spring", "2019", "2024", "2025", "2026"], draft.year)
  words =
    one_of(["was highest", "was lowest", "rose", "fell", "had the steepest fall"], draft.words)
  text = "{one_of(places + ["None"], draft.before)} is near. In {year}, {named[0]} {words}, as did {named[1]}."
  [item] = pasted(text, draft.cells()) else panic("there's one claim")
  for proposal in item.proposals {
    cells = inputs.subjects(proposal.link.source)
    has_row =
      cells.any(it => (it.row is not none or draft.has_total) and named.has(it.row else places[4]))
    has_other_year = draft.cells().cut('\n').0.contains(year)
      and cells.any(it => it.column.contains("202"))
      and not cells.any(it => it.column.contains(year))

    expect proposal.is_anchored == (has_row and not has_other_year)
  }

  expect item.is_clear() == (item.proposals is [only] and only.is_anchored)
}

test "a total is named by its total row" {
  cells = "Town,Before,After\nAshby,5,9\nElmton,4,2\nAll towns,9,11"
  expect clear_matches("Cases rose in all towns.", cells) == ["rose: All rows: Before to After"]
  expect clear_matches("Cases rose.", cells).is_empty()
}

test "a row isn't named by being a part of the total's name" {
  cells = "Nation,Cases\nEngland,5\nWales,4\nEngland and Wales total,9"
  [item] = pasted("The England and Wales total was highest.", cells) else panic("it has one claim")
  expect item.status == :proposed and not item.is_clear()
}
