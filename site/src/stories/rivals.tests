// A figure that's in two cells has two possible sources, whatever else is in the table.
import ../testing/checking { pasted }
import ../testing/samples { one_of }

fn is_clear(text: Str, cells: Str) -> Bool { pasted(text, cells)[0].is_clear() }

test "a cell is a rival though its heading is repeated, or its column is mostly suppressed" {
  expect is_clear("Ashby had 412.", "Town,A,B\nAshby,412,9\nElm,3,5")
  expect not is_clear("Ashby had 412.", "Town,A,B,B\nAshby,412,412,3\nElm,3,7,9")
  expect not is_clear("Ashby had 412.", "Town,A,B\nAshby,412,412\nElm,3,<5\nOak,9,<5")
}

data Line { name: u8, cells: [u8; 3] }
type Lines = List<Line> where it.size <= 4

test "a figure that's in two cells is never a clear match" (
  headings: [u8; 3],
  first: Line,
  others: Lines,
) {
  lines = [first].list() + others
  grid = lines.map(line => line.cells.map(pick => one_of(["412", "3", "<5", "<5", ""], pick)))
  top = headings.map(pick => one_of(["A", "B", "C", "D", "E", "a"], pick)).join(",")
  rows = List.filled_by(lines.size, at => {
    "{one_of(["Ashby", "Elm", "Oak", "Yew", "Fir", "Box"], lines[at].name)},7,{grid[at].join(",")}"
  })

  if grid.sum(row => row.count(cell => cell == "412")) < 2 { return }
  expect not is_clear("Ashby had 412.", "Town,Wards,{top}\n{rows.join("\n")}")
}

test "a figure with one source in 650 rows by 8 years is a clear match" {
  years = List.filled_by(8, at => 2019 + at)
  rows = List.filled_by(
    650,
    row => "Seat {row},{years.map(year => "{1000 + row + year % 10}").join(",")}",
  )
  cells = "Seat,{years.map(year => "{year}").join(",")}\n{rows.join("\n")}".replace(
    "Seat 7,1016",
    "Ashby,777",
  )
  expect is_clear("Ashby had 777.", cells)
}

test "blanks don't count toward the limit on a search" {
  rows = List.filled_by(3000, row => "Seat {row},3,,4,")
  expect is_clear("Ashby had 777.", "Seat,2023,2024,2025,2026\nAshby,777,2,5,9\n{rows.join("\n")}")
}
