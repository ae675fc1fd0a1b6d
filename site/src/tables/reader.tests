fn number(from: Table, row: Str, column: Str) -> F64? {
  from.rows[from.find(:row, row)].cells[from.find(:column, column)].number()?.approximate()
}

test "commas, tabs and semicolons give the same table" {
  text = each(
    "Town,Cost\nAsh,\"1,204.5\"\nElm,7\n",
    "Town\tCost\r\nAsh\t1,204.5\r\nElm\t7",
    "Town;Cost\nAsh;1.204,5\nElm;7\n",
    "Costs by town,\n\nTown,Cost\nAsh,1204.5\nElm,7\nSource: the county, via Ng\n",
  )

  found = read(text)
  expect found.names(:row) == ["Ash", "Elm"] and found.names(:column) == ["Cost"]
  expect number(found, "ash", "COST") == 1204.5
  expect found.columns[0].sum?.approximate() == 1211.5
}

test "a heading's scale applies to its cells" {
  found = read("Town,Budget (£m)\nAsh,4.25\nElm,2bn")
  expect number(found, "Ash", "Budget (£m)") == 4_250_000.0
  expect number(found, "Elm", "Budget (£m)") == 2_000_000_000.0
}

test "a sum leaves out summaries and blanks, and is unknown if a cell has a typo" {
  found = read("Town,A,B\nAsh,5,1\nElm,n/a,2O\nOak,7,3\nTotal,12,24")
  expect found.columns[0].sum?.approximate() == 12.0 and found.columns[0].count == 2
  expect found.columns[1].sum is none
  expect found.total_row() == 3
}

test "rows are named by a name and not a code, and by more columns where names repeat" {
  expect read("Code,Town,N\nE01,Ash,5\nE02,Elm,6").names(:row) == ["Ash", "Elm"]
  expect read("Town,Year,N\nAsh,2025,5\nAsh,2026,6").names(:row) == ["Ash, 2025", "Ash, 2026"]
  expect read_revision("N,Town\n5,Ash\n6,Elm", read("Town,N\nAsh,5")).names(:row) == ["Ash", "Elm"]
}

test "a name that two rows have finds neither" {
  expect read("Town,N\nAsh,5\nash,6").find(:row, "Ash") fails table.Unfound.repeated(:row, "Ash")
}

test "what isn't a table is refused, with the reason" {
  expect read("") fails :empty
  expect read("Town,N") fails :empty
  expect read("Town,N\nAsh,1,204") fails :long_row("Ash")
  expect read("Town,Mayor\nAsh,Ng") fails :no_numbers
  expect read("Town,N\nAsh,\"5\nElm,6") fails :malformed(_)
}

test "any grid is read or refused" (grid: List<List<u8>>) {
  cells = [
    "", "Ash", "Total", "2025", "1.5", "-3", "9000000000000000000", "n/a", "4,5", "1bn", "\"",
  ]
  text = grid.map(row => row.map(pick => "{cells[pick % cells.size]}").join("\t")).join("\n")
  found = read(text) catch _ { return }
  expect found.rows.all(row => row.cells.size == found.columns.size)
}

test "a misplaced comma spoils its own cell, and no other" {
  found = read("Town\tN\nAsh\t1,204\nElm\t12,04")
  expect number(found, "Ash", "N") == 1204.0 and number(found, "Elm", "N") is none
}

test "a subtotal isn't added in, and all other towns aren't the total" {
  expect read("Town,N\nAsh,5\nElm,3\nSubtotal,8").columns[0].sum?.approximate() == 8.0
  expect read("Town,N\nAsh,5\nElm,3\nAll other towns,2").total_row() is none
}

test "a point among decimal commas isn't dropped" {
  expect number(read("Town;Rate\nAsh;4.6\nElm;3,2\nOak;3,1"), "Ash", "Rate") is none
}

test "a mark after a lone zero never stands for thousands" {
  expect number(read(each("Town;Rate\nAsh;0.125\nElm;4,5", "Town;Rate\nAsh;0,125")), "Ash", "Rate")
    == 0.125
  expect number(read("Town;Rate\nAsh;0.125\nElm;4,5\nOak;3,1"), "Ash", "Rate") is none
}

test "a monthly rent isn't in millions" {
  expect number(read("Town,Rent (£ monthly)\nAsh,950"), "Ash", "Rent (£ monthly)") == 950.0
}

const subjects: List<Text> = [
  "Rent", "Pay 2025", "Spending per year", "Homes sold for over $1 million", "Cases per million",
  "Jobs per £m", "Deaths per 100 thousand",
]

const units: List<(Text, Int)> = [
  ("", 0), (" (£)", 0), (" (£ monthly)", 0), (" ($ median)", 0), (" ($ known)", 0), (" (m)", 0),
  (" (£/m)", 0), (" (£m)", 6), (" (£ m)", 6), (" ($mn)", 6), (" ($ million)", 6), (" millions", 6),
  (" (€bn)", 9), (" ($k)", 3), (" (£000)", 3), (" (£'000)", 3), (" (000s)", 3),
  (" in thousands", 3),
]

test "a heading's scale comes from its unit, and not from what it's about" {
  (subject, (unit, zeros)) = (each(subjects), each(units))
  heading = "{subject}{unit}"
  expect number(read("Town,{heading}\nAsh,7"), "Ash", heading) == F64(7 * 10.pow(zeros))
}
