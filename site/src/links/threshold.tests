// These are in tenths, and close together, so that many are level with the limit.
import ../testing/samples { table_of }

type Tenths = Int where -3 <= it <= 3

fn written(tenths: Int) -> Text { "{if tenths < 0 { "-" } else { "" }}0.{tenths.abs()}" }

test "a count is that of a plain comparison, without blanks or summaries" (
  numbers: List<Tenths?>,
  limit: Tenths,
) {
  lines = numbers.map(number => "Town,1,{number.map(it => written(it)) else "*"}")
  from = table_of("Town,A,B\nTotal,1,0.1\n{lines.join("\n")}\nAverage,1,0")
  known = numbers.filter_map(number => number)
  counts = Side.all.map(side => {
    Threshold { column: "B", side, digits: limit * 10, places: 2 }.count(from)
  })

  expect counts == [
    known.count(it => it > limit),
    known.count(it => it >= limit),
    known.count(it => it < limit),
    known.count(it => it <= limit),
  ]
}

test "a limit in millions is compared exactly, and a typo stops the count" {
  over = Threshold { column: "N", side: :more_than, digits: 42, places: 1, scale: 6 }
  expect over.count(table_of("Town,N\nAsh,4200000\nElm,4200001\nOak,7")) == 1
  expect over.count(table_of("Town,N\nAsh,4200000\nElm,42OOOO1\nOak,7")) fails Problem.no_number(
    _, _,
  )
}
