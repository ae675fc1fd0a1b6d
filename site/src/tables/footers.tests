// A row is read in the same way whether or not it's last, and the notes under it never are.
import ./reader { read, read_revision }
import ./table { Table }

// The "#" is the row's name in the original.
const marks: List<Text> = [
  "#", "#*", "*#", "* #", "**#", "#†", "† #", "# [c]", "[c] #", "# (p)", "#¹",
]

const notes: List<Text> = [
  "* Provisional",
  "*Provisional,",
  "* Provisional, 2026",
  "* Provisional,2026",
  "*As of March 3, 2026",
  "*Rate per 100,000",
  "* Excludes 1,204",
  "*Excludes wards 3, 4",
  "* Excludes Newby, Oakham",
  "* Ashby, Elmton and Newby, in part, are late",
  "* Oakham did not report,",
  "† Revised,",
  "[c] Suppressed,",
  "1. Provisional,",
  "Source: county, 2026",
  "Note: 2,5",
  "Updated: 9 January,",
  "Provisional figures",
  "Figures are provisional,",
]

// Each has a heading, two rows, a last row that has a "#" for its name, and that name.
const layouts: List<(Text, Text, Text, Text)> = [
  ("Town,Cases", "Ashby,412\nElmton,352", "#,?", "Oakham"),
  ("Town,Cases", "Ashby,412\nOther,352", "#,?", "Other"),
  ("Ward,Cases", "Ward 1,412\nWard 2,352", "#,?", "Ward 3"),
  ("Year,Cases", "2024,412\n2025,352", "#,?", "2026"),
  ("Town,Cases,Deaths", "Ashby,412,3\nElmton,352,2", "#,?,?", "Oakham"),
  ("Town,State,Cases", "Ashby,OH,412\nAshby,PA,352", "#,OH,?", "Oakham"),
]

type Picks = List<u8> where it.size <= 2

data Sheet { layout: u8, mark: u8, notes: Picks }

fn Sheet.parts(self) -> (Text, Text, Text, Text) { layouts[@layout % layouts.size] }

fn Sheet.line(self, mark: Str, number: Str) -> Text {
  @parts().2.replace("#", mark.replace("#", @parts().3)).replace("?", number)
}

fn Sheet.text(self, last: Str) -> Text {
  below = @notes.map(pick => notes[pick % notes.size])
  [@parts().0, @parts().1, last, below.join("\n")].join("\n")
}

// What the sums, averages and counts of a table are made from.
fn sums(from: Table) -> List<(Int, F64?, Int, Bool)> {
  from.columns
    .filter(column => column.is_numeric)
    .map(column => (from.rows.size, column.sum?.approximate(), column.count, column.is_blanked))
}

test "a marked row that has its number counts when it's last, in either table" (sheet: Sheet) {
  number = each("91", "412", "4.5")
  (plain, marked) = (sheet.line("#", number), sheet.line(marks[sheet.mark % marks.size], number))
  original = read(Sheet { ..sheet, notes: [] }.text(plain))
  expect sums(read(sheet.text(marked))) == sums(original)
  expect sums(read_revision(sheet.text(marked), original)) == sums(original)
}

test "a row that a revision blanks stops a sum when it's last, under any name" (sheet: Sheet) {
  original = read(sheet.text(sheet.line("#", "91")))
  mark = each(marks[sheet.mark % marks.size], "Oakham Vale", "Newby and district")
  blanked = sheet.line(mark, each("", "*", "n/a"))
  revised = read_revision(sheet.text(blanked), original)
  expect revised.rows.size == 3 and revised.columns.last()?.is_blanked == true
}

test "a note isn't taken for a row that has gone" (sheet: Sheet) {
  original = read(Sheet { ..sheet, notes: [] }.text(sheet.line("#", "91")))
  expect read_revision(sheet.text(""), original).rows.size == 2
}

test "one note doesn't make a row of the next" {
  below = each("*Rate per 100,000\n*Rate per 10,000", "* Provisional, 2026\n*Excludes wards 3, 4")
  expect read("Town,Cases\nAshby,412\n{below}").rows.size == 1
}

test "a blanked row is found by a name that's a year, or that comes after its position" {
  (cells, last, blanked) = each(
    ("Year,Cases\n2025,352", "2026,91", "*2026,n/a"),
    ("Rank,Town,Cases\n1,Elmton,352", "2,Oakham,91", "*2,Oakham,"),
    ("Rank,Town,Cases\n1,Elmton,352", "2,Oakham,91", "2,,"),
  )

  revised = read_revision("{cells}\n{blanked}", read("{cells}\n{last}"))
  expect revised.columns.last()?.is_blanked == true
}

test "a line that could be a name isn't a row while no row has gone" {
  text = "Town\tCases\nAshby\t412\nElmton\t352"
  expect read_revision("{text}\nProvisional figures\t", read(text)).rows.size == 2
}

test "a starred row counts if its number looks like a year, or its table has spaces after commas" {
  expect read("Town,Cases\nAshby,412\n*Oakham,1950").rows.size == 2
  expect read("Town, Cases\nAshby, 412\n*Oakham, 91\n*As of March 3, 2026").rows.size == 2
}

test "a starred name that ends in a number is a row in pasted cells, or if the original had it" {
  expect read("Film\tGross\nBarbie\t412\n*Apollo 13\t352").rows.size == 2
  original = read("Film,Gross\nBarbie,412\nApollo 13,352")
  expect read_revision("Film,Gross\nBarbie,412\n*Apollo 13,352", original).columns[0].count == 2
}
