// Whether a claim's words are true of its source.
import ../numbers/ratio { Ratio }
import ../tables/table { Table }
import ../words/figure { Unit }
import ../words/quantity { Quantity }
import ../words/wording { Wording }
import ./source { Problem, Source, Value }

pub data Link {
  source: Source,
  // The story gives a fall as a positive number, as in "fell last year, by 12%".
  is_reversed: Bool = false,
  // This is how many of the zeros that a figure such as 12,000 ends in are only rounding.
  rounded_zeros: Size = 0,
}

// A `loose` claim is true, but no longer near its value, like "more than half" for 90%.
pub type Verdict = holds | loose | broken | unknown(Problem)

pub fn judge_in(in_table: Table, wording: Wording, link: Link) -> Verdict {
  value = link.source.value(in_table) catch problem { return :unknown(problem) }
  judge(wording, link, value)
}

pub fn judge(wording: Wording, link: Link, value: Value) -> Verdict {
  // "Highest" holds only for a row that's first by itself.
  claim if wording is :rank(said) and value is :standing(real) {
    (result is :holds) == (said.place == real.place and said.is_tied == real.is_tied)
  }

  // "Rose" and "up" hold only for a number that went up, and "fell" and "down" for one that went
  // down. Otherwise they're broken.
  claim if wording is :trend(verb) and value is :change(from, to) {
    (result is :holds) == (to.compare(from) == if verb.direction == :up { 1 } else { -1 })
      and result is :holds | :broken
  }

  // The same goes for a cell that has the change in it.
  claim if wording is :trend(verb) and value is :amount(change) {
    (result is :holds) == (change.sign() == if verb.direction == :up { 1 } else { -1 })
      and result is :holds | :broken
  }

  match (wording, value) {
    (:quantity(said), _) => judge_quantity(said, link, value)
    (:rank(said), :standing(real)) => of(said.place == real.place and said.is_tied == real.is_tied)
    (:trend(verb), :change(from, to)) => {
      of(to.compare(from) == if verb.direction == :up { 1 } else { -1 })
    }
    (:trend(verb), :amount(change)) =>
      of(change.sign() == if verb.direction == :up { 1 } else { -1 })
    else => :unknown(:wrong_kind)
  }
}

fn of(is_true: Bool) -> Verdict {
  if is_true { :holds } else { :broken }
}

fn judge_quantity(said: Quantity, link: Link, value: Value) -> Verdict {
  // A figure for a cell or a total is broken exactly when its reading doesn't hold.
  claim if value is :amount(number) and said.direction() is none and not link.is_reversed {
    (result is :broken) == not said.reading(link.rounded_zeros).holds(number)
      and result is not :unknown(_)
  }

  size = measure(said, link, value) catch problem { return :unknown(problem) }
  reading = said.reading(link.rounded_zeros)

  // "Fell by less than 5%" isn't true of a rise, though a rise is less than that.
  if is_movement(said, link, value) and reading.count != 0 and size.sign() <= 0 { return :broken }
  if reading.fits(size) { :holds } else if reading.holds(size) { :loose } else { :broken }
}

// Whether the words give the size of a move one way, so that they can't take a minus sign.
pub fn is_movement(said: Quantity, link: Link, value: Value) -> Bool {
  is_signed = said.amount is :figure(written) and not written.sign.is_empty()
  is_change = value is :change(_, _) and said.unit() != :times and not is_signed
  said.direction() is not none or link.is_reversed or is_change
}

// The number that the words ought to give. It's negative if they have the direction wrong.
pub fn measure(said: Quantity, link: Link, value: Value) -> Ratio fails Problem {
  claim if succeeds
      and value is :change(from, to)
      and said.unit() != :times
      and not link.is_reversed {
    result.sign() == if said.direction() == :down { -to.compare(from) } else { to.compare(from) }
  }

  size = in_unit(value, said.unit())
  if link.is_reversed != (said.direction() == :down) { size.negated() } else { size }
}

pub fn in_unit(value: Value, unit: Unit) -> Ratio fails Problem {
  size: Ratio? = match (value, unit) {
    (:amount(number), _) => some(copy number)
    (:share(part, whole), :percent) => part.times(100).over(whole)
    (:share(part, whole), _) => part.over(whole)
    (:change(from, to), :percent) => to.minus(from).times(100).over(from)
    (:change(from, to), :times) => to.over(from)
    (:change(from, to), _) => some(to.minus(from))
    (:standing(_), _) => fail Problem.wrong_kind
  }

  size else fail Problem.no_base
}

// However it's hedged or rounded, "rose 12%" is never passed for a number that didn't rise, nor
// "fell 12%" for one that didn't fall.
pub proof fn direction_matters(said: Quantity, link: Link, from: Ratio, to: Ratio) {
  require said.unit() != :times and not link.is_reversed
  require said.reading(link.rounded_zeros).count != 0

  spec is_passed = judge(:quantity(said), link, :change(from, to)) is :holds | :loose
  claim if is_passed and said.direction() == :up { to.compare(from) > 0 }
  claim if is_passed and said.direction() == :down { to.compare(from) < 0 }
}
