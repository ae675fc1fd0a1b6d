import ../testing/samples { table_of }
import ../words/trend { Direction }

// With so few values, ties, blanks and starts of zero are common.
type Count = Int where 0 <= it <= 4
data Town { before: Count?, after: Count? }

// How far a town went this way, in twelfths of a case or of where it started.
fn twelfths(town: Town, direction: Direction, is_percent: Bool) -> Int? {
  (before, after) = (try town.before, try town.after)
  gone = if direction == :up { after - before } else { before - after }
  if gone <= 0 or (is_percent and before == 0) { return none }
  12 * gone / if is_percent { before } else { 1 }
}

fn cell(count: Count?) -> Text { count.map(number => "{number}") else "" }

test "a move's place is where it sorts, whatever order the rows are in" (
  towns: List<Town>,
  direction: Direction,
  end: End,
  is_percent: Bool,
  is_upside_down: Bool,
) {
  var lines =
    List.filled_by(towns.size, at => "Town {at},{cell(towns[at].after)},{cell(towns[at].before)},1")
  lines.push("Total,1,99,1")
  if is_upside_down { lines.reverse() }
  from = table_of("Town,After,Before,Other\n{lines.join("\n")}")
  move = Move { from: "Before", to: "After", direction }
  measure: Measure = if is_percent { :percent_change(move) } else { :difference(move) }
  rising = towns.filter_map(town => twelfths(town, direction, is_percent)).sorted()
  order = if end == :top { rising.reversed() } else { rising }
  expect count_moves(from, move)
    == towns.count(town => twelfths(town, direction, false) is not none)
  for at, town in towns {
    own = twelfths(town, direction, is_percent) else {
      expect standing(from, "Town {at}", measure, end) fails _
      continue
    }

    real = standing(from, "Town {at}", measure, end)
    expect order.find(own) == real.place - 1 and real.out_of == order.size
    expect real.is_tied == (order.count(other => other == own) > 1)
    leader = real.leader.trim_prefix("Town ").to_int() else panic("it's a town")
    expect twelfths(towns[leader], direction, is_percent) == order[0]
  }
}
