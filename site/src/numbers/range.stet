// The values that a reading holds for, to show the editor. The verdict doesn't come from here.
import ./precision { Reading }
import ./ratio { Ratio }

// A bound such as "more than" has only one end.
pub data Range { low: Ratio?, high: Ratio? }

pub fn Range.of(reading: Reading) -> Range {
  written = reading.step.times(reading.count)
  half_step = reading.step.over(Ratio.whole(2)) else panic("two is more than zero")
  (below, above) = (written.minus(half_step), written.plus(half_step))
  match reading.hedge {
    :plain | :about => Range { low: below, high: above }
    :nearly => Range { low: below, high: written }
    :just_over => Range { low: written, high: above }
    :more_than | :at_least => Range { low: written, high: none }
    :less_than | :at_most => Range { low: none, high: written }
  }
}

// Where the range and some values fall on a line, in percent of its length.
pub data Plot { start: F64, end: F64, points: List<F64> }

pub fn Range.plot(self, values: [Ratio]) -> Plot {
  (low, high) = (@low?.approximate(), @high?.approximate())
  points = values.map(value => value.approximate())
  all = points + [low, high].filter_map(end => end)
  (least, most) = (all.min() else 0.0, all.max() else 0.0)
  Plot {
    start: low.map(at => place(at, least, most)) else 0.0,
    end: high.map(at => place(at, least, most)) else 100.0,
    points: points.map(at => place(at, least, most)),
  }
}

// This leaves a margin at each end, for the labels.
fn place(at: F64, least: F64, most: F64) -> F64 {
  if most > least { 15.0 + 70.0 * (at - least) / (most - least) } else { 50.0 }
}

test "the range that's shown is the one that holds" (hedge: precision.Hedge, count: i8, top: i16) {
  reading = Reading { hedge, count, step: Ratio(1, 10) }
  (range, value) = (Range.of(reading), Ratio(Int(count) * 10 + top % 12, 100))
  versus_low = range.low.map(low => value.compare(low)) else 1
  versus_high = range.high.map(high => value.compare(high)) else -1
  if versus_low != 0 and versus_high != 0 {
    expect reading.holds(value) == (versus_low > 0 and versus_high < 0)
  }
}
