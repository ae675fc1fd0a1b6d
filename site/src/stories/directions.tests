// Which way a table says that a number went.
import ../testing/checking { corrected, verdicts }
import ../testing/samples { one_of }

test "a rise isn't passed as a fall because this year comes before last year" {
  cells = "Town,This year,Last year\nAshby,412,300\nElmton,2,3"
  expect verdicts("Ashby's cases fell.", cells, cells) == ["fell: No source found"]
  expect verdicts("Ashby's cases rose.", cells, cells) == ["rose: Holds"]
}

// Each is in order of time.
const runs: List<Text> = [
  "2024/2025/2026", "Last year/This year", "Before/After", "Previous/Current", "2019/Now",
  "January/February/March", "Nov/Dec/Jan", "Jan/Dec", "Q1/Q2/Q3", "Week 8/Week 9/Week 10",
  "Jan 2026/Mar 2026/Sept 2026", "Q3 2025/Q4 2025/Q1 2026", "2026 H1/2026 H2",
  "2026-02/2026-03/2026-11", "2026-03-09/2026-03-10", "9 March 2026/10 March 2026",
  "Nov 2025-26/Dec 2025-26/Jan 2025-26", "2025 Q3/Q4/2026 Q1/Q2",
]

// Backward, these could as well be another run forward.
const only_forward: List<Text> = [
  "Nov/Dec/Jan",
  "Jan/Dec",
  "Nov 2025-26/Dec 2025-26/Jan 2025-26",
  "2025 Q3/Q4/2026 Q1/Q2",
]

test "a number that only ever rose is never passed as having fallen, however it's laid out" (
  pick: u8,
  is_newest_first: Bool,
  are_rows_periods: Bool,
) {
  run = one_of(runs, pick)
  var periods = run.split('/').list().map(name => "{name}")
  var counts = List.filled_by(periods.size, at => "{300 + 50 * at}")
  if is_newest_first and not only_forward.has(run) {
    periods.reverse()
    counts.reverse()
  }

  cells = if are_rows_periods {
    "When,Cases\n{List.filled_by(periods.size, at => "{periods[at]},{counts[at]}").join("\n")}"
  } else {
    "Town,{periods.join(",")}\nAshby,{counts.join(",")}"
  }

  expect verdicts("Cases rose, or fell.", cells, cells) == ["rose: Holds", "fell: No source found"]
}

test "a fall isn't passed because the column of changes has a rise of that size" {
  cells = "Town,Change (%)\nAshby,12\nElmton,-3"
  expect verdicts("Ashby's cases fell 12%.", cells, cells) == ["fell 12%: No source found"]
}

const of_rises: List<Text> = ["Change", "Growth", "Increase", "Difference", "Gain or loss"]
const of_falls: List<Text> = ["Fall", "Decline", "Loss", "Jobs lost", "Cuts", "Drop", "Decrease"]

test "a column of changes only passes words that go its own way" (pick: u8, size: u8) {
  (heading, cell_sign, has_risen) = each(
    (one_of(of_rises, pick), "", true),
    (one_of(of_rises, pick), "-", false),
    (one_of(of_falls, pick), "", false),
    (one_of(of_falls, pick), "-", false),
  )

  number = 11 + 2 * Int(size % 40)
  cells = "Town,{heading} (%)\nAshby,{cell_sign}{number}\nElmton,{cell_sign}500"
  (right, wrong) = if has_risen { ("rose", "fell") } else { ("fell", "rose") }
  for words in [wrong, "{wrong} {number}%"].map(text => "{text}") {
    expect verdicts("Ashby {words}.", cells, cells) == ["{words}: No source found"]
  }

  expect verdicts("Ashby {right} {number}%.", cells, cells) == ["{right} {number}%: Holds"]
}

// Ashby went from 300 to 412. The table has those periods in both orders, across and then down.
fn check_rise(earlier: Str, later: Str) {
  for (first, second, one, other) in [(earlier, later, 300, 412), (later, earlier, 412, 300)] {
    for cells in [
      "Town,{first},{second}\nAshby,{one},{other}",
      "When,Cases\n{first},{one}\n{second},{other}",
    ] {
      expect verdicts("Cases rose, or fell.", cells, cells)
        == ["rose: Holds", "fell: No source found"]
    }
  }
}

// In a pair such as "Before, After", either word gives the order, so here each stands alone.
test "each word for an earlier or a later period puts it in order by itself" {
  dated = each("2026", "March", "Q3")
  for word in ["Before", "Previous", "Old", "Then"] { check_rise(word, dated) }
  for word in ["After", "Current", "New", "This year", "Now"] { check_rise(dated, word) }
}

test "a rise isn't passed as a fall because the latest comes before the previous" {
  headings = each("Latest,Previous", "Latest,Last year", "2026,Prior", "2026,Previous")
  cells = "Town,{headings}\nAshby,412,300\nElmton,352,320"
  expect verdicts("Cases in Ashby rose.", cells, cells) == ["rose: Holds"]
  expect verdicts("Cases in Ashby fell.", cells, cells) == ["fell: No source found"]
}

const other_periods: List<Text> = [
  "2026", "March", "Q1 2026", "Last year", "This year", "Before", "Old", "Current", "Now", "New",
]

test "previous, prior and earlier come before any other period, and latest comes after" {
  other = other_periods[each(0..other_periods.size)]
  for word in ["Previous", "Prior", "Earlier", "Prior year", "Year earlier"] {
    check_rise(word, other)
    check_rise(word, "Latest")
  }

  check_rise(other, "Latest")
  check_rise("2026 (previous)", "2026 (latest)")
}

test "those words order two columns, whatever else their headings say" {
  headings =
    each("Latest,Previous month", "Cases,Prior period", "Latest count,2025", "2026,A year earlier")
  cells = "Town,{headings}\nAshby,412,300"
  expect verdicts("Cases rose, or fell.", cells, cells) == ["rose: Holds", "fell: No source found"]
  expect corrected("Ashby shot up to 412.", cells, cells.replace("412", "250"))
    == "Ashby shot up to 412."
}

test "those words don't turn round the periods beside them" {
  (headings, counts) = each(
    ("Latest,Jan,Feb", "4,2,3"),
    ("Latest,Feb,Jan", "4,3,2"),
    ("Jan,Feb,Previous", "2,3,1"),
    ("Latest,March,January,Previous", "4,3,2,1"),
    ("Latest,Q3 2025,Q4 2025,Q1 2026", "4,1,2,3"),
  )

  cells = "Town,{headings}\nAshby,{counts}"
  expect verdicts("Cases rose, or fell.", cells, cells) == ["rose: Holds", "fell: No source found"]
}
