import ../testing/samples { table_of }

fn amount(of: Source, in_table: Table) -> Ratio? {
  value = of.value(in_table) catch _ { return none }
  if value is :amount(number) { number } else { none }
}

fn is_same(found: Ratio?, top: Int, bottom: Int) -> Bool {
  found is some(number) and number.compare(Ratio(top, bottom)) == 0
}

// The cells are in tenths, and a none is a blank. The first row always has a number.
test "totals, averages, counts and ranks match plain arithmetic" (first: i8, others: List<i8?>) {
  cells = [some(first)].list() + others
  tenths = cells.filter_map(cell => cell.map(number => Int(number) % 15))
  var text = "Town,N,Other\nAverage,999,1\n"
  for row, cell in cells {
    text.add("Town {row},{cell.map(number => (F64(number % 15) / 10.0).to_fixed(1)) else ""},1\n")
  }

  from = table_of(text)
  expect is_same(amount(:amount(:total("N")), from), tenths.sum(), 10)
  expect is_same(amount(:amount(:average("N")), from), tenths.sum(), 10 * tenths.size)
  expect is_same(amount(:row_count, from), cells.size, 1)

  lowest = ranking.standing(from, "Town 0", :column("N"), :bottom)
  expect lowest.place == (tenths.sorted().find(tenths[0]) else -1) + 1
  expect lowest.is_tied == tenths[1..].has(tenths[0]) and lowest.out_of == tenths.size
}

test "a column that's all blank has no total" {
  expect amount(:amount(:total("N")), table_of("Town,N,Other\nAsh,,1\nElm,n/a,2")) is none
}

test "a change is ranked against where it started, so a fall to zero is the steepest" {
  falls = Measure.percent_change(Move { from: "A", to: "B", direction: :down })
  expect ranking.standing(table_of("Town,A,B\nAsh,100,10\nElm,5,0"), "Elm", falls, :top).place == 1
}
