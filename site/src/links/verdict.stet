// Whether a claim's words are true of its source.
import ../numbers/ratio { Exact, Ratio }
import ../tables/pairing
import ../tables/table { Table }
import ../words/figure { Unit }
import ../words/quantity { Quantity }
import ../words/rank
import ../words/wording { Wording }
import ./ranking
import ./source { Problem, Source, Value }

pub data Link {
  source: Source,
  // The story gives a fall as a positive number, as in "fell last year, by 12%".
  is_reversed: Bool = false,
  // This is how many of the zeros that a figure such as 12,000 ends in are only rounding.
  rounded_zeros: Size = 0,
}

// A `loose` claim is true, but no longer near its value, like "more than half" for 90%.
pub type Verdict = holds | loose | broken | unknown(Problem)

pub fn judge_in(in_table: Table, wording: Wording, link: Link) -> Verdict {
  claim if link.source.value(in_table) returns value { result == judge(wording, link, value) }
  claim if link.source.value(in_table) fails problem {
    result == if problem is :did_not_move(_, _) { :broken } else { :unknown(problem) }
  }

  // A row that rose has no place among the falls, so any that the story gives it is wrong.
  value = link.source.value(in_table) catch problem {
    return if problem is :did_not_move(_, _) { :broken } else { :unknown(problem) }
  }

  judge(wording, link, value)
}

pub fn judge(wording: Wording, link: Link, value: Value) -> Verdict {
  // "Highest" holds only for a row that's first by itself.
  claim if wording is :rank(said) and value is :standing(real) {
    (result is :holds) == (said.place == real.place and said.is_tied == real.is_tied)
  }

  // "Rose" and "up" hold only for a number that went up, and "fell" and "down" for one that went
  // down. Otherwise they're broken.
  claim if wording is :trend(verb) and value is :change(from, to) {
    (result is :holds) == (to.compare(from) == if verb.direction == :up { 1 } else { -1 })
      and result is :holds | :broken
  }

  // The same goes for a cell that has the change in it.
  claim if wording is :trend(verb) and value is :amount(change) {
    (result is :holds) == (change.sign() == if verb.direction == :up { 1 } else { -1 })
      and result is :holds | :broken
  }

  // A figure is judged by its reading, whether it gives a cell, a total, a share or a change.
  claim if wording is :quantity(said) and measure(said, link, value) returns size {
    reading = said.reading(link.rounded_zeros)
    is_wrong_way = is_movement(said, link, value) and reading.count != 0 and size.sign() <= 0
    (result is :holds) == (reading.fits(size) and not is_wrong_way)
      and (result is :broken) == (not reading.holds(size) or is_wrong_way)
      and result is not :unknown(_)
  }

  // Words that have nothing to be compared with are never passed.
  claim match wording {
    :quantity(said) => (result is :unknown(_)) == (size_in(value, said.unit()) is none)
    :rank(_) => if value is :standing(_) {
      result is :holds | :broken
    } else {
      result is :unknown(_)
    }
    :trend(_) => (result is :unknown(_)) == (value is :share(_, _) | :standing(_))
  }

  match (wording, value) {
    (:quantity(said), _) => judge_quantity(said, link, value)
    (:rank(said), :standing(real)) => of(said.place == real.place and said.is_tied == real.is_tied)
    (:trend(verb), :change(from, to)) => {
      of(to.compare(from) == if verb.direction == :up { 1 } else { -1 })
    }
    (:trend(verb), :amount(change)) =>
      of(change.sign() == if verb.direction == :up { 1 } else { -1 })
    else => :unknown(:wrong_kind)
  }
}

fn of(is_true: Bool) -> Verdict {
  if is_true { :holds } else { :broken }
}

fn judge_quantity(said: Quantity, link: Link, value: Value) -> Verdict {
  // A figure for a cell or a total is broken exactly when its reading doesn't hold.
  claim if value is :amount(number) and said.direction() is none and not link.is_reversed {
    (result is :broken) == not said.reading(link.rounded_zeros).holds(number)
      and result is not :unknown(_)
  }

  size = measure(said, link, value) catch problem { return :unknown(problem) }
  reading = said.reading(link.rounded_zeros)

  // This step keeps the proof short.
  prove if value is :amount(number) and said.direction() is none and not link.is_reversed {
    identical(size, number) and not is_movement(said, link, value)
  }

  // "Fell by less than 5%" isn't true of a rise, though a rise is less than that.
  if is_movement(said, link, value) and reading.count != 0 and size.sign() <= 0 { return :broken }
  if reading.fits(size) { :holds } else if reading.holds(size) { :loose } else { :broken }
}

// Whether the words give the size of a move one way, so that they can't take a minus sign.
pub fn is_movement(said: Quantity, link: Link, value: Value) -> Bool {
  claim if said.direction() is not none or link.is_reversed { result }
  claim if said.direction() is none and not link.is_reversed and value is not :change(_, _) {
    not result
  }

  // A figure with no sign is the size of a rise, unless the link says that it's a fall.
  claim if value is :change(_, _) and said.amount is :figure(written) and written.sign.is_empty() {
    result or written.unit == :times
  }

  is_signed = said.amount is :figure(written) and not written.sign.is_empty()
  is_change = value is :change(_, _) and said.unit() != :times and not is_signed
  said.direction() is not none or link.is_reversed or is_change
}

// The number that the words ought to give. It's negative if they have the direction wrong.
pub fn measure(said: Quantity, link: Link, value: Value) -> Ratio fails Problem {
  spec way = if link.is_reversed != (said.direction() == :down) { -1 } else { 1 }
  claim match size_in(value, said.unit()) {
    some(size) => succeeds and result.equals(size.times(way))
    none => fails
  }

  claim if succeeds
      and value is :change(from, to)
      and said.unit() != :times
      and not link.is_reversed {
    result.sign() == if said.direction() == :down { -to.compare(from) } else { to.compare(from) }
  }

  size = in_unit(value, said.unit())
  if link.is_reversed != (said.direction() == :down) { size.negated() } else { size }
}

// What a value comes to in a unit. There's no share of zero or less, nor any growth from it.
spec fn size_in(value: Value, unit: Unit) -> Exact? {
  match value {
    :amount(number) => number.exact()
    :share(part, whole) => {
      if whole.exact().top <= 0 { return none }
      part.exact().over(whole.exact()).times(if unit == :percent { 100 } else { 1 })
    }
    :change(from, to) => {
      rise = to.exact().minus(from.exact())
      if unit is :plain | :points { return rise }
      if from.exact().top <= 0 { return none }
      if unit == :times {
        to.exact().over(from.exact())
      } else {
        rise.over(from.exact()).times(100)
      }
    }
    :standing(_) => none
  }
}

pub fn in_unit(value: Value, unit: Unit) -> Ratio fails Problem {
  claim match size_in(value, unit) {
    some(size) => succeeds and result.equals(size)
    none => fails
  }

  claim if succeeds and value is :change(from, to) and unit != :times {
    result.sign() == to.compare(from)
  }

  size: Ratio? = match (value, unit) {
    (:amount(number), _) => some(copy number)
    (:share(part, whole), :percent) => percent_of(part, whole)
    (:share(part, whole), _) => part.over(whole)
    (:change(from, to), :percent) => percent_of(to.minus(from), from)
    (:change(from, to), :times) => to.over(from)
    (:change(from, to), _) => some(to.minus(from))
    (:standing(_), _) => fail Problem.wrong_kind
  }

  size else fail Problem.no_base
}

fn percent_of(part: Ratio, whole: Ratio) -> Ratio? {
  claim (result is none) == (whole.exact().top <= 0)
  claim if result is some(percent) { percent.sign() == part.sign() }
  claim every same: Exact {
    if result is some(percent) and part.equals(same) {
      percent.equals(same.over(whole.exact()).times(100))
    }
  }

  part.times(100).over(whole)
}

// However it's hedged or rounded, "rose 12%" is never passed for a number that didn't rise, nor
// "fell 12%" for one that didn't fall.
pub proof fn direction_matters(said: Quantity, link: Link, from: Ratio, to: Ratio) {
  require said.unit() != :times and not link.is_reversed
  require said.reading(link.rounded_zeros).count != 0

  spec is_passed = judge(:quantity(said), link, :change(from, to)) is :holds | :loose
  claim if is_passed and said.direction() == :up { to.compare(from) > 0 }
  claim if is_passed and said.direction() == :down { to.compare(from) < 0 }
}

// A plain percentage is never passed for a share that's more than half a step from it, nor called
// broken for one that's nearer.
pub proof fn a_share_is_held_to_its_last_digit(
  said: Quantity,
  link: Link,
  part: Ratio,
  whole: Ratio,
) {
  require said.unit() == :percent and said.hedge == :plain and said.direction() is none
  require not link.is_reversed and whole.sign() > 0

  spec percent = part.exact().times(100).over(whole.exact())
  claim if judge(:quantity(said), link, :share(part, whole)) returns found
      and said.reading(link.rounded_zeros) returns reading {
    steps_off = percent.over(reading.step.exact()).minus(Exact { top: reading.count })
    (if 2 * steps_off.top.abs() > steps_off.bottom { found is :broken })
      and (if 2 * steps_off.top.abs() < steps_off.bottom { found is :holds })
  }
}

// A row that didn't fall is never left with "the steepest fall", nor one that didn't rise with any
// rank among the rises.
pub proof fn a_rank_needs_its_move(
  in_table: Table,
  said: Wording,
  link: Link,
  row: Text,
  move: source.Move,
  end: rank.End,
) {
  require link.source == :rank(row, :percent_change(move), end)
    or link.source == :rank(row, :difference(move), end)
  require ranking.is_readable(in_table, :difference(move))

  claim if in_table.position(:row, row) is some(at)
      and in_table.rows.get(at)?.is_summary == false
      and source.number_in(in_table, at, move.from) is some(from)
      and source.number_in(in_table, at, move.to) is some(to)
      and to.compare(from) != (if move.direction == :up { 1 } else { -1 })
      and judge_in(in_table, said, link) returns found {
    found is :broken
  }
}

// Whether a source adds up, ranks or counts the rows of a column, if a row has these numbers.
spec fn uses_every_row(of: Source, in_table: Table, column: Str, other: Str) -> Bool {
  match of {
    :amount(term) | :proportion(term) => is_sum_of(term, in_table, column)
    :share(one, two) | :change(one, two) =>
      is_sum_of(one, in_table, column) or is_sum_of(two, in_table, column)
    :rank(_, :column(name), _) => name == column
    :rank(_, :percent_change(move) | :difference(move), _) | :move_count(move) =>
      (move.from == column and move.to == other) or (move.from == other and move.to == column)
    :threshold_count(limit) => limit.column == column
    :row_count => false
  }
}

spec fn is_sum_of(term: source.Term, in_table: Table, column: Str) -> Bool {
  match term {
    :total(name) => name == column and in_table.total_row() is none
    :average(name) => name == column
    else => false
  }
}

// If a revision takes away a number that a total, an average, a share, a rank or a count used, the
// claim can't be checked. So it neither holds nor is corrected. `other` is a move's other column.
pub proof fn a_blanked_cell_stops_its_claims(
  original: Table,
  revised: Table,
  row: Int,
  column: Int,
  other: Int,
  said: Wording,
  link: Link,
) {
  require revised.recalls(original)

  claim if original.rows.get(row) is some(was)
      and was.cells.get(column)?.entry is some(:number(_))
      and was.cells.get(other)?.entry is some(:number(_))
      and original.columns.get(column) is some(blanked)
      and original.columns.get(other) is some(beside)
      and uses_every_row(link.source, revised, blanked.name, beside.name)
      and revised.position(:row, was.name) is some(here)
      and revised.rows.get(here)?.is_summary == false
      and source.number_in(revised, here, blanked.name) is none
      and judge_in(revised, said, link) returns found {
    found is :unknown(_)
  }
}

spec fn has_term(of: Source, is_wanted: fn(source.Term) -> Bool) -> Bool {
  match of {
    :amount(term) | :proportion(term) => is_wanted(term)
    :share(one, two) | :change(one, two) => is_wanted(one) or is_wanted(two)
    else => false
  }
}

// If a revision is left with no total row where the original had one, a claim that uses the total
// can't be checked. Nor can an average, a rank or a count, if that row has gone and another is new.
pub proof fn a_lost_total_stops_its_claims(
  original: Table,
  revised: Table,
  row: Int,
  said: Wording,
  link: Link,
) {
  require revised.recalls_total(original) and revised.total_row() is none

  claim if original.total_row() is not none
      and has_term(link.source, term => term is :total(_))
      and judge_in(revised, said, link) returns found {
    found is :unknown(_)
  }

  claim if original.total_row() is some(total)
      and not revised.has(:row, original.rows[total].name)
      and pairing.is_new_row(original, revised, row)
      and (has_term(link.source, term => term is :average(_))
        or link.source is :rank(_, _, _) | :row_count | :move_count(_) | :threshold_count(_))
      and judge_in(revised, said, link) returns found {
    found is :unknown(_)
  }
}
