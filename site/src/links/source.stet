// The cells and calculations that can be behind a claim. They name their rows and columns, so one
// source can be worked out in the original table and in each revision.
import ../numbers/ratio { Exact, Ratio, exact_sum }
import ../tables/table { Axis, Table, has_blanked, has_words, numbers_in }
import ../words/rank { End }
import ../words/trend { Direction }
import ./ranking
import ./threshold { Threshold }

pub type Term =
  | cell(row: Text, column: Text)
  | total(column: Text)
  | average(column: Text)
  | across(row: Text, columns: List<Text>)
  | sum(rows: List<Text>, column: Text)

// The rows that moved one way between two columns.
pub data Move { from: Text, to: Text, direction: Direction }

pub type Measure = column(Text) | percent_change(Move) | difference(Move)

pub fn Measure.columns(self) -> List<Text> {
  match self {
    :column(name) => [name]
    :percent_change(move) | :difference(move) => [move.from, move.to]
  }
}

pub type Source =
  | amount(Term)
  // A cell such as 0.125 that the story gives as 12.5%.
  | proportion(Term)
  | share(part: Term, whole: Term)
  | change(from: Term, to: Term)
  | rank(row: Text, measure: Measure, end: End)
  | row_count
  | move_count(Move)
  | threshold_count(Threshold)

// The rows of a sum are in the order that they were chosen, which makes no difference to it.
pub fn Source.is_same_as(self, other: Source) -> Bool {
  claim if self == other { result }

  match (self, other) {
    (:amount(one), :amount(two)) | (:proportion(one), :proportion(two)) => one.is_same_as(two)
    (:share(one, base), :share(two, other_base)) | (:change(base, one), :change(other_base, two)) =>
      one.is_same_as(two) and base.is_same_as(other_base)
    else => self == other
  }
}

fn Term.is_same_as(self, other: Term) -> Bool {
  (:sum(rows, column), :sum(other_rows, other_column)) = (self, other) else return self == other
  column == other_column
    and rows.all(row => other_rows.has(row))
    and other_rows.all(row => rows.has(row))
}

pub data Standing { place: Int, out_of: Int, is_tied: Bool, leader: Text }

// A share or a change keeps both numbers, since the wording decides whether it's put as a
// percentage, a difference or so many times.
pub type Value =
  | amount(Ratio)
  | share(part: Ratio, whole: Ratio)
  | change(from: Ratio, to: Ratio)
  | standing(Standing)

// Why a source has no value.
pub type Problem =
  | missing(axis: Axis, name: Text)
  | repeated(axis: Axis, name: Text)
  | no_number(row: Text, column: Text)
  | cannot_add(column: Text)
  | summary(row: Text)
  | hidden_total(name: Text)
  | no_base
  | did_not_move(row: Text, direction: Direction)
  | wrong_kind

// The number where a row meets the column of this name.
pub spec fn number_in(in_table: Table, row: Int, column: Str) -> Ratio? {
  cell = try (try in_table.rows.get(row)).cells.get(try in_table.position(:column, column))
  if cell.entry is :number(value) { value } else { none }
}

// The numbers that a column's sum is made of. One typo leaves it with none, and so does one cell
// that a revision has blanked, or a new row that may be the total.
spec fn addends(in_table: Table, column: Str) -> [Ratio] {
  if in_table.hidden_total is not none { return [] }
  at = in_table.position(:column, column) else return []
  if has_words(in_table.rows, at) or has_blanked(in_table.rows, at) {
    []
  } else {
    numbers_in(in_table.rows, at)
  }
}

spec fn Term.exact(self, in_table: Table) -> Exact? {
  match self {
    :cell(row, column) =>
      (try number_in(in_table, try in_table.position(:row, row), column)).exact()
    :total(column) => {
      if in_table.total is :row(row) { return (try number_in(in_table, row, column)).exact() }
      if in_table.total is :lost(_) { return none }
      all = addends(in_table, column)
      if all.size == 0 { none } else { exact_sum(all) }
    }
    :average(column) => {
      all = addends(in_table, column)
      if all.size == 0 { none } else { exact_sum(all).over(Exact { top: all.size }) }
    }
    :across(row, columns) => sum_across(in_table, row, columns)
    :sum(rows, column) => sum_down(in_table, rows, column)
  }
}

// Every chosen row has to be there, with a number, and none may be a summary.
spec fn sum_down(in_table: Table, rows: [Text], column: Str) -> Exact? {
  claim every row in rows {
    result is none
      or (in_table.position(:row, row) is some(at)
        and in_table.rows.get(at)?.is_summary == false
        and number_in(in_table, at, column) is not none)
  }

  last = rows.last() else return Exact { top: 0 }
  at = try in_table.position(:row, last)
  if (try in_table.rows.get(at)).is_summary { return none }
  number = try number_in(in_table, at, column)
  (try sum_down(in_table, rows[..rows.size - 1], column)).plus(number.exact())
}

spec fn sum_across(in_table: Table, row: Str, columns: [Text]) -> Exact? {
  claim every column in columns {
    result is none
      or (in_table.position(:row, row) is some(at) and number_in(in_table, at, column) is not none)
  }

  last = columns.last() else return Exact { top: 0 }
  number = try number_in(in_table, try in_table.position(:row, row), last)
  (try sum_across(in_table, row, columns[..columns.size - 1])).plus(number.exact())
}

spec fn Term.comes_to(self, number: Ratio, in_table: Table) -> Bool {
  @exact(in_table) is some(wanted) and number.equals(wanted)
}

pub fn Source.value(self, in_table: Table) -> Value fails Problem {
  // It has a value whenever the table has the numbers for one.
  claim succeeds == match self {
    :amount(term) | :proportion(term) => term.exact(in_table) is not none
    :share(one, other) | :change(one, other) =>
      one.exact(in_table) is not none and other.exact(in_table) is not none
    :rank(row, measure, _) => ranking.can_rank(in_table, row, measure)
    :row_count => in_table.hidden_total is none
    :move_count(move) => ranking.is_readable(in_table, :difference(move))
    :threshold_count(limit) => ranking.is_readable(in_table, :column(limit.column))
  }

  // This is the one failure that makes a claim broken.
  claim (fails :did_not_move(_, _))
    == (self is :rank(row, measure, _) and ranking.has_not_moved(in_table, row, measure))

  // Each number is its own term's, so a part is never taken for the whole, nor a start for an end.
  claim if succeeds {
    match self {
      :amount(term) => result is :amount(number) and term.comes_to(number, in_table)
      :proportion(term) => result is :amount(number)
        and term.exact(in_table) is some(wanted)
        and number.equals(wanted.times(100))
      :share(part, whole) => result is :share(top, bottom)
        and part.comes_to(top, in_table)
        and whole.comes_to(bottom, in_table)
      :change(from, to) => result is :change(start, end)
        and from.comes_to(start, in_table)
        and to.comes_to(end, in_table)
      :rank(row, measure, end) =>
        result is :standing(real) and ranking.is_standing(real, in_table, row, measure, end)
      :row_count => result is :amount(number)
        and number.equals(Exact { top: in_table.rows.count(row => not row.is_summary) })
      :move_count(move) => result is :amount(number)
        and number.equals(Exact { top: ranking.ranked_count(in_table, :difference(move)) })
      :threshold_count(limit) =>
        result is :amount(number) and number.equals(Exact { top: limit.exact_count(in_table) })
    }
  }

  match self {
    :amount(term) => :amount(term.value(in_table))
    :proportion(term) => :amount(term.value(in_table).times(100))
    :share(part, whole) => :share(part.value(in_table), whole.value(in_table))
    :change(from, to) => :change(from.value(in_table), to.value(in_table))
    :rank(row, measure, end) => :standing(ranking.standing(in_table, row, measure, end))
    :row_count => {
      refuse_hidden_total(in_table)
      :amount(Ratio.whole(in_table.rows.count(row => not row.is_summary)))
    }
    :move_count(move) => :amount(Ratio.whole(ranking.count_moves(in_table, move)))
    :threshold_count(limit) => :amount(Ratio.whole(limit.count(in_table)))
  }
}

pub fn Term.value(self, in_table: Table) -> Ratio fails Problem {
  claim if succeeds { @comes_to(result, in_table) } else { @exact(in_table) is none }

  match self {
    :cell(row, column) => number_at(in_table, find(in_table, :row, row), column)
    :total(column) => match in_table.total {
      :row(row) => number_at(in_table, row, column)
      :sum => sum_of(in_table, column)
      :lost(name) if in_table.has(:row, name) => fail Problem.repeated(:row, name)
      :lost(name) => fail Problem.missing(:row, name)
    }
    :average(column) => {
      count = in_table.columns[find(in_table, :column, column)].count
      sum_of(in_table, column).over(Ratio.whole(count)) else fail Problem.cannot_add(column)
    }
    :across(row, columns) => {
      var sum = Ratio.whole(0)
      for at, column in columns {
        invariant sum_across(in_table, row, columns[..at]) is some(wanted) and sum.equals(wanted)

        sum = sum.plus(number_at(in_table, find(in_table, :row, row), column))
      }

      sum
    }
    :sum(rows, column) => sum_of_rows(in_table, rows, column)
  }
}

fn sum_of_rows(in_table: Table, rows: [Text], column: Str) -> Ratio fails Problem {
  claim match sum_down(in_table, rows, column) {
    some(wanted) => succeeds and result.equals(wanted)
    none => fails
  }

  var sum = Ratio.whole(0)
  for done, row in rows {
    invariant sum_down(in_table, rows[..done], column) is some(wanted) and sum.equals(wanted)

    at = find(in_table, :row, row)
    if in_table.rows[at].is_summary { fail Problem.summary(row) }
    sum = sum.plus(number_at(in_table, at, column))
  }

  sum
}

pub fn find(in_table: Table, axis: Axis, name: Str) -> Int fails Problem {
  claim in_table.position(axis, name) == if succeeds { some(result) } else { none }

  in_table.find(axis, name) catch unfound {
    fail if unfound is :missing(_, _) { Problem.missing(axis, name) } else { :repeated(axis, name) }
  }
}

// Whatever reads every ordinary row has to wait while one of them may be the total.
pub fn refuse_hidden_total(in_table: Table) fails Problem {
  if in_table.hidden_total is some(name) { fail Problem.hidden_total(name) }
}

pub fn number_at(in_table: Table, row: Int, column: Str) -> Ratio fails Problem {
  claim number_in(in_table, row, column) == if succeeds { some(result) } else { none }

  in_table.rows[row].cells[find(in_table, :column, column)].number()
    else fail Problem.no_number(in_table.rows[row].name, column)
}

fn sum_of(in_table: Table, name: Str) -> Ratio fails Problem {
  claim succeeds == (addends(in_table, name).size > 0)
  claim if succeeds { result.equals(exact_sum(addends(in_table, name))) }

  refuse_hidden_total(in_table)
  column = in_table.columns[find(in_table, :column, name)]
  if column.count == 0 or column.is_blanked { fail Problem.cannot_add(name) }
  column.sum else fail Problem.cannot_add(name)
}
