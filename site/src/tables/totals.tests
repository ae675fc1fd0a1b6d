import ./reader { read }

// With so few values, sums and zeros are common.
type Count = Int where -1 <= it <= 3
type Counts = List<(Count, Count?)> where 1 <= it.size <= 5

fn is_sum(column: [Int?], at: Int) -> Bool {
  own = column[at] else return false
  own != 0
    and own
      == List.filled_by(column.size, row => if row == at { 0 } else { column[row] else 0 }).sum()
}

test "the first or last of three or more rows is asked about just if it sums a column" (
  counts: Counts,
  has_average: Bool,
) {
  lines = List.filled_by(
    counts.size,
    at => "Town {at},{counts[at].0},{counts[at].1.map(count => "{count}") else ""}",
  )
  from = read("Town,A,B\n{lines.join("\n")}{if has_average { "\nAverage,1,1" } else { "" }}")
  (first, second) =
    (counts.map(pair => some(Int(pair.0))), counts.map(pair => pair.1.map(n => Int(n))))
  wanted = [0, counts.size - 1]
    .filter(at => counts.size >= 3 and (is_sum(first, at) or is_sum(second, at)))
    .map(at => "Town {at}")

  var answers = List<Answer>()
  for row in wanted {
    expect question(from, from, answers) == row
    answers.push(Answer { row: row.upper_ascii(), is_total: false })
  }

  expect question(from, from, answers) is none
}

test "a table that has a total row isn't asked about" {
  text = "Town,N\nAsh,5\nElm,3\nOak,2"
  for from in [read("{text}\nTotal,10"), read("{text}\nWessex,10", totals: ["wessex"])] {
    expect from.total_row() == 3 and question(from, from, []) is none
  }
}
