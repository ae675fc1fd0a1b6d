// The cells and calculations that can be behind a claim. They name their rows and columns, so one
// source can be worked out in the original table and in each revision.
import ../numbers/ratio { Ratio }
import ../tables/table { Axis, Table }
import ../words/rank { End }
import ../words/trend { Direction }

pub type Term =
  | cell(row: Text, column: Text)
  | total(column: Text)
  | average(column: Text)
  | across(row: Text, columns: List<Text>)

// The rows that moved one way between two columns.
pub data Move { from: Text, to: Text, direction: Direction }

pub type Measure = column(Text) | percent_change(Move) | difference(Move)

pub type Source =
  | amount(Term)
  // A cell such as 0.125 that the story gives as 12.5%.
  | proportion(Term)
  | share(part: Term, whole: Term)
  | change(from: Term, to: Term)
  | rank(row: Text, measure: Measure, end: End)
  | row_count
  | move_count(Move)

pub data Standing { place: Int, out_of: Int, is_tied: Bool, leader: Text }

// A share or a change keeps both numbers, since the wording decides whether it's put as a
// percentage, a difference or so many times.
pub type Value =
  | amount(Ratio)
  | share(part: Ratio, whole: Ratio)
  | change(from: Ratio, to: Ratio)
  | standing(Standing)

// Why a source has no value.
pub type Problem =
  | missing(axis: Axis, name: Text)
  | repeated(axis: Axis, name: Text)
  | no_number(row: Text, column: Text)
  | cannot_add(column: Text)
  | no_base
  | did_not_move(row: Text, direction: Direction)
  | wrong_kind

pub fn Source.value(self, in_table: Table) -> Value fails Problem {
  match self {
    :amount(term) => :amount(term.value(in_table))
    :proportion(term) => :amount(term.value(in_table).times(100))
    :share(part, whole) => :share(part.value(in_table), whole.value(in_table))
    :change(from, to) => :change(from.value(in_table), to.value(in_table))
    :rank(row, measure, end) => :standing(standing(in_table, row, measure, end))
    :row_count => :amount(Ratio.whole(in_table.rows.count(row => not row.is_summary)))
    :move_count(move) => :amount(Ratio.whole(scores(in_table, :difference(move)).size))
  }
}

pub fn Term.value(self, in_table: Table) -> Ratio fails Problem {
  match self {
    :cell(row, column) => number_at(in_table, find(in_table, :row, row), column)
    :total(column) => match in_table.total_row {
      some(row) => number_at(in_table, row, column)
      none => sum_of(in_table, column)
    }
    :average(column) => {
      count = in_table.columns[find(in_table, :column, column)].count
      sum_of(in_table, column).over(Ratio.whole(count)) else fail Problem.cannot_add(column)
    }
    :across(row, columns) => {
      var sum = Ratio.whole(0)
      for column in columns {
        sum = sum.plus(number_at(in_table, find(in_table, :row, row), column))
      }

      sum
    }
  }
}

fn find(in_table: Table, axis: Axis, name: Str) -> Int fails Problem {
  in_table.find(axis, name) catch unfound {
    fail if unfound is :missing(_, _) { Problem.missing(axis, name) } else { :repeated(axis, name) }
  }
}

fn number_at(in_table: Table, row: Int, column: Str) -> Ratio fails Problem {
  in_table.rows[row].cells[find(in_table, :column, column)].number()
    else fail Problem.no_number(in_table.rows[row].name, column)
}

fn sum_of(in_table: Table, name: Str) -> Ratio fails Problem {
  column = in_table.columns[find(in_table, :column, name)]
  if column.count == 0 { fail Problem.cannot_add(name) }
  column.sum else fail Problem.cannot_add(name)
}

data Score { row: Int, value: Ratio }

// The rows that take part in a ranking. A blank leaves a row out, but a typo stops the ranking,
// since that row might have been first.
fn scores(in_table: Table, measure: Measure) -> List<Score> fails Problem {
  columns = measure.columns().map(name => find(in_table, :column, name))
  var found = List<Score>()
  for at, row in in_table.rows {
    if row.is_summary { continue }
    if columns.first_where(column => row.cells[column].entry is :words) is some(column) {
      fail Problem.no_number(row.name, in_table.columns[column].name)
    }

    numbers = columns.filter_map(column => row.cells[column].number())
    if numbers.size == columns.size and measure.score(numbers) is some(value) {
      found.push(Score { row: at, value })
    }
  }

  found
}

pub fn Measure.columns(self) -> List<Text> {
  match self {
    :column(name) => [name]
    :percent_change(move) | :difference(move) => [move.from, move.to]
  }
}

fn Measure.score(self, numbers: [Ratio]) -> Ratio? {
  match self {
    :column(_) => numbers[0]
    :difference(move) => move.distance(numbers[0], numbers[1])
    :percent_change(move) => (try move.distance(numbers[0], numbers[1])).over(numbers[0])
  }
}

// How far a row moved in this direction, if it did.
fn Move.distance(self, from: Ratio, to: Ratio) -> Ratio? {
  gone = if @direction == :up { to.minus(from) } else { from.minus(to) }
  if gone.sign() > 0 { gone } else { none }
}

fn standing(in_table: Table, row: Str, measure: Measure, end: End) -> Standing fails Problem {
  at = find(in_table, :row, row)
  for column in measure.columns() { _ = number_at(in_table, at, column) }
  all = scores(in_table, measure)
  own = all.find_where(score => score.row == at) else fail match measure {
    :column(_) => Problem.wrong_kind
    :percent_change(move) | :difference(move) => :did_not_move(row, move.direction)
  }

  values = all.map(score => if end == :top { score.value } else { score.value.negated() })
  (place, is_tied) = place_among(values, own)
  var leader = own
  for other, value in values {
    if value.compare(values[leader]) > 0 { leader = other }
  }

  Standing { place, out_of: all.size, is_tied, leader: in_table.rows[all[leader].row].name }
}

// A value's place, counted from the largest, and whether another value shares it.
fn place_among(values: [Ratio], own: Int) -> (Int, Bool) {
  require 0 <= own < values.size

  // Nothing is called the highest while another row beats it.
  claim (result.0 == 1) == every value in values { value.compare(values[own]) <= 0 }

  ahead = values.count(value => value.compare(values[own]) > 0)
  (ahead + 1, values.count(value => value.compare(values[own]) == 0) > 1)
}
