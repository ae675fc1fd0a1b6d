// When a written number is true of a value. Every figure and phrase comes down to a `Reading`, and
// this file alone decides whether that holds.
import ./ratio { Ratio }

// The words before a number, by their meaning.
pub type Hedge = plain | about | nearly | just_over | more_than | at_least | less_than | at_most

// A bound stays true however far the value goes on its side.
pub fn Hedge.is_bound(self) -> Bool { self is :more_than | :at_least | :less_than | :at_most }

// A number as it was written: `count` steps, where a step is the worth of its last digit. So
// "4.2 million" is 42 steps of 100,000, and "4.20 million" is 420 steps of 10,000.
pub data Reading { hedge: Hedge, count: Int, step: Ratio } where step.top.sign() > 0

// The value minus the written number is `gap ÷ unit` steps. Claims use these to avoid fractions.
spec fn gap(reading: Reading, value: Ratio) -> Int {
  value.top.value() * reading.step.bottom.value() - reading.count * unit(reading, value)
}

spec fn unit(reading: Reading, value: Ratio) -> Int {
  value.bottom.value() * reading.step.top.value()
}

// The value is within half a step of the written number. A tie rounds away from zero.
spec fn rounds_to(reading: Reading, value: Ratio) -> Bool {
  (twice, whole) = (2 * gap(reading, value), unit(reading, value))
  (-whole < twice or (twice == -whole and reading.count > 0))
    and (twice < whole or (twice == whole and reading.count < 0))
}

pub fn Reading.holds(self, value: Ratio) -> Bool {
  claim result == match @hedge {
    :plain | :about => rounds_to(self, value)
    :nearly => rounds_to(self, value) and gap(self, value) < 0
    :just_over => rounds_to(self, value) and gap(self, value) > 0
    :more_than => gap(self, value) > 0
    :at_least => gap(self, value) >= 0
    :less_than => gap(self, value) < 0
    :at_most => gap(self, value) <= 0
  }

  offset = @steps_to(value)
  side = offset.compare(Ratio.whole(0))
  versus_half = offset.abs().compare(Ratio(1, 2))
  is_nearest = versus_half < 0 or (versus_half == 0 and side == -@count.sign())
  match @hedge {
    :plain | :about => is_nearest
    :nearly => is_nearest and side < 0
    :just_over => is_nearest and side > 0
    :more_than => side > 0
    :at_least => side >= 0
    :less_than => side < 0
    :at_most => side <= 0
  }
}

// Whether someone who knew the value might have written this. "More than 5,000" holds for 9,000,
// but doesn't fit it.
pub fn Reading.fits(self, value: Ratio) -> Bool {
  claim result == (@holds(value) and gap(self, value).abs() < unit(self, value))

  @holds(value) and @steps_to(value).abs().compare(Ratio.whole(1)) < 0
}

// How many steps the value is above the written number.
fn Reading.steps_to(self, value: Ratio) -> Ratio {
  claim result.top.value() == gap(self, value) and result.bottom.value() == unit(self, value)

  in_steps(value, @step).minus(Ratio.whole(@count))
}

pub fn in_steps(value: Ratio, step: Ratio) -> Ratio {
  require step.top.sign() > 0

  value.over(step) else panic("a step is more than zero")
}

// Two different figures of the same precision are never both passed as true.
pub proof fn only_one_figure_holds(first: Reading, second: Reading, value: Ratio) {
  require first.step == second.step and not first.hedge.is_bound() and not second.hedge.is_bound()
  claim if first.holds(value) and second.holds(value) { first.count == second.count }
}

// A figure that's exactly right is never called wrong.
pub proof fn an_exact_figure_holds(reading: Reading, value: Ratio) {
  require reading.hedge == :plain and gap(reading, value) == 0
  claim reading.holds(value)
}

// Whatever the value is, rounding it to a figure's precision gives a figure that holds.
pub proof fn the_rounded_figure_holds(reading: Reading, value: Ratio) {
  require reading.hedge == :plain
  require reading.count == in_steps(value, reading.step).rounded(:half_up).value()
  claim reading.holds(value)
}
