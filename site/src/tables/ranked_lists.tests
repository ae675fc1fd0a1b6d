// However a ranked list is laid out, a name finds the same row once the order has changed.
import ./reader { read, read_revision }
import ./table { Table }

// Each has its headings, and the cells that name its rows.
const subjects: List<(Text, List<Text>)> = [
  ("Town", ["Ashby", "Elmton", "Oakham", "Newby"]),
  ("Town,State", ["Ashby,OH", "Elmton,OH", "Elmton,PA", "Newby,PA"]),
  ("State,Town", ["OH,Ashby", "OH,Elmton", "PA,Elmton", "PA,Newby"]),
  ("Film", ["Barbie", "1917", "Dune", "300"]),
  ("Film", ["2012", "1917", "Dune", "2"]),
  ("Season", ["2023", "2024", "2025", "2026"]),
  ("Month", ["2026-01", "2026-02", "2026-03", "2026-04"]),
  ("Week", ["4", "3", "2", "1"]),
]

table Heading | text: Str {
  rank        | "Rank"
  position    | "POSITION"
  number      | "#"
}

type Places = plain | tied | ordinal | dotted
type Footer = nothing | under_position | under_name | under_both | after_average

data Design { heading: Heading, subject: u8, places: Places, footer: Footer, is_name_last: Bool }

fn Design.subjects(self) -> (Text, List<Text>) { subjects[@subject % subjects.size] }

fn Design.line(self, place: Str, name: Str, count: Str) -> Text {
  if @is_name_last { "{place},{count},{name}" } else { "{place},{name},{count}" }
}

fn Design.cells(self, counts: [Int]) -> Text {
  (headings, names) = @subjects()
  var lines: List<Text> = [@line(@heading.text, headings, "Cases")]
  for place, at in [0, 1, 2, 3].sorted_by(at => -counts[at]) {
    written = match @places {
      :plain => ["1", "2", "3", "4"]
      :tied => ["1", "=2", "=2", "4"]
      :ordinal => ["1st", "2nd", "3rd", "4th"]
      :dotted => ["1.", "2.", "3.", "4."]
    }

    lines.push(@line(written[place], names[at], "{counts[at]}"))
  }

  blank = if headings.has(',') { "," } else { "" }
  match @footer {
    :nothing => {}
    :under_position => lines.push(@line("Total", blank, "9999"))
    :under_name => lines.push(@line("", "Total{blank}", "9999"))
    :under_both => lines.push(@line("Total", "County{blank}", "9999"))
    :after_average => lines += [@line("Average", blank, "7"), @line("Total", blank, "9999")]
  }

  lines.join("\n")
}

fn cases_of(from: Table, row: Str) -> Text? {
  from.rows[try from.position(:row, row)].cells[try from.position(:column, "Cases")].text
}

test "each row of a ranked list goes by its own name, and the total row is still the total" (
  design: Design,
  before: [u8; 4],
  after: [u8; 4],
) {
  (was, now) = (before.map(count => Int(count)), after.map(count => Int(count)))
  original = read(design.cells(was))
  revised = read_revision(design.cells(now), original)
  for at, cells in design.subjects().1 {
    name = cells.replace(",", ", ")
    expect (name, cases_of(original, name), cases_of(revised, name))
      == (name, "{was[at]}", "{now[at]}")
  }

  for from in [original, revised] {
    expect from.rows.count(row => not row.is_summary) == 4
    expect (from.total_row() is none) == (design.footer == :nothing)
  }
}

test "years and weeks still name rows, and so does a position if no other column can" {
  cells = each(
    "Week,Lab,Cases\n1,North,412\n2,North,352\n3,South,91",
    "Rank,Town,Cases\n1,Ashby,412\n2,Elmton,352\n3,Elmton,91",
    "Rank,Cases\n1,2050\n2,1950\n3,1900",
    "Rank,Cases,Deaths\n1,412,9\n2,352,7\n3,withheld,1",
    "Rank,Cases,Deaths\n1,412,9\n2,<5,7\n3,<3,1",
    "Rank,Cases,Note\n1,412,\n2,352,late\n3,91,",
  )

  expect read(cells).names(:row) == ["1", "2", "3"]
  expect read("Year,Mayor,Cases\n2025,Ng,305\n2026,Lee,412").names(:row) == ["2025", "2026"]
}
