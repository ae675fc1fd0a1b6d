// A row's place among the others, by a column or by how far it moved.
import ../numbers/ratio { Exact, Ratio }
import ../tables/table { Table, has_words }
import ../words/rank { End }
import ./source { Measure, Move, Problem, Source, Standing, find, number_at, number_in }

// What a row is ranked by, if it takes part. A rise is only ranked among rises.
spec fn score_in(in_table: Table, row: Int, measure: Measure) -> Exact? {
  if (try in_table.rows.get(row)).is_summary { return none }
  match measure {
    :column(name) => (try number_in(in_table, row, name)).exact()
    :difference(move) | :percent_change(move) => {
      from = (try number_in(in_table, row, move.from)).exact()
      to = (try number_in(in_table, row, move.to)).exact()
      gone = if move.direction == :up { to.minus(from) } else { from.minus(to) }
      if gone.top <= 0 { return none }
      if measure is :difference(_) { gone } else if from.top > 0 { gone.over(from) } else { none }
    }
  }
}

spec fn is_score(found: Ratio?, wanted: Exact?) -> Bool {
  if found is some(number) {
    wanted is some(exact) and number.equals(exact)
  } else {
    wanted is none
  }
}

pub spec fn ranked_count(in_table: Table, measure: Measure) -> Int {
  range_list(0, in_table.rows.size).count(row => score_in(in_table, row, measure) is not none)
}

spec fn is_ahead(score: Exact?, own: Exact, end: End) -> Bool {
  score is some(other) and if end == :top { other.is_above(own) } else { own.is_above(other) }
}

spec fn is_level(score: Exact?, own: Exact) -> Bool {
  score is some(other) and not other.is_above(own) and not own.is_above(other)
}

// A row's place is one more than the number of rows that are ahead of it, and it's tied if another
// is level with it.
pub spec fn is_standing(
  real: Standing,
  in_table: Table,
  name: Str,
  measure: Measure,
  end: End,
) -> Bool {
  at = in_table.position(:row, name) else return false
  own = score_in(in_table, at, measure) else return false
  rows = range_list(0, in_table.rows.size)
  real.place == 1 + rows.count(row => is_ahead(score_in(in_table, row, measure), own, end))
    and real.is_tied == (rows.count(row => is_level(score_in(in_table, row, measure), own)) > 1)
    and real.out_of == ranked_count(in_table, measure)
}

// A blank leaves a row out, but a typo stops the ranking, since that row might have been first. So
// does a blank in a row that had all of its numbers in the original, and a row that may be the
// total.
pub spec fn is_readable(in_table: Table, measure: Measure) -> Bool {
  in_table.hidden_total is none and match measure {
    :column(name) => has_no_typo(in_table, name) and not has_lost_row(in_table, name, name)
    :difference(move) | :percent_change(move) => has_no_typo(in_table, move.from)
      and has_no_typo(in_table, move.to)
      and not has_lost_row(in_table, move.from, move.to)
  }
}

spec fn has_no_typo(in_table: Table, column: Str) -> Bool {
  in_table.position(:column, column) is some(at) and not has_words(in_table.rows, at)
}

spec fn has_lost_row(in_table: Table, from: Str, to: Str) -> Bool {
  first = in_table.position(:column, from) else return false
  second = in_table.position(:column, to) else return false
  any row in in_table.rows {
    not row.is_summary
      and row.cells.get(first) is some(one)
      and row.cells.get(second) is some(other)
      and one.had_number
      and other.had_number
      and (one.entry is :blank or other.entry is :blank)
  }
}

pub spec fn can_rank(in_table: Table, name: Str, measure: Measure) -> Bool {
  is_readable(in_table, measure)
    and in_table.position(:row, name) is some(at)
    and score_in(in_table, at, measure) is not none
}

// Whether the row has both numbers for a move, and they don't go the way that's being ranked.
pub spec fn has_not_moved(in_table: Table, name: Str, measure: Measure) -> Bool {
  (:percent_change(move) | :difference(move)) = measure else return false
  at = in_table.position(:row, name) else return false
  is_readable(in_table, measure)
    and in_table.rows.get(at)?.is_summary == false
    and number_in(in_table, at, move.from) is not none
    and number_in(in_table, at, move.to) is not none
    and score_in(in_table, at, :difference(move)) is none
}

// How many rows moved this way.
pub fn count_moves(in_table: Table, move: Move) -> Int fails Problem {
  claim succeeds == is_readable(in_table, :difference(move))
  claim if succeeds { result == ranked_count(in_table, :difference(move)) }

  scores(in_table, :difference(move)).count(score => score is not none)
}

// Each row's score, if it takes part in a ranking.
fn scores(in_table: Table, measure: Measure) -> List<Ratio?> fails Problem {
  claim if succeeds { result.size == in_table.rows.size }
  claim if succeeds {
    every row, score in result { is_score(score, score_in(in_table, row, measure)) }
  }

  claim succeeds == is_readable(in_table, measure)

  source.refuse_hidden_total(in_table)
  columns = measure.columns().map(name => find(in_table, :column, name))
  var found = List<Ratio?>()
  for at, row in in_table.rows {
    invariant found.size == at

    if row.column_that_stops(columns) is some(column) {
      fail Problem.no_number(row.name, in_table.columns[column].name)
    }

    found.push(row_score(in_table, at, measure, columns))
  }

  found
}

fn row_score(in_table: Table, row: Int, measure: Measure, columns: [Int]) -> Ratio? {
  proved require columns.size == measure.columns().size
  proved require every at, name in measure.columns() {
    in_table.position(:column, name) == columns[at]
  }

  claim is_score(result, score_in(in_table, row, measure))

  if in_table.rows[row].is_summary { return none }
  cells = in_table.rows[row].cells
  first = try cells[columns[0]].number()
  match measure {
    :column(_) => first
    :difference(move) => distance(move, first, try cells[columns[1]].number())
    :percent_change(move) => (try distance(move, first, try cells[columns[1]].number())).over(first)
  }
}

// How far a row moved in this direction, if it did.
fn distance(move: Move, from: Ratio, to: Ratio) -> Ratio? {
  spec exact = if move.direction == :up {
    to.exact().minus(from.exact())
  } else {
    from.exact().minus(to.exact())
  }

  claim is_score(result, if exact.top > 0 { some(exact) } else { none })

  gone = if move.direction == :up { to.minus(from) } else { from.minus(to) }
  if gone.sign() > 0 { gone } else { none }
}

pub fn standing(in_table: Table, row: Str, measure: Measure, end: End) -> Standing fails Problem {
  claim succeeds == can_rank(in_table, row, measure)
  claim if succeeds { is_standing(result, in_table, row, measure, end) }
  claim (fails :did_not_move(_, _)) == has_not_moved(in_table, row, measure)

  at = find(in_table, :row, row)
  for column in measure.columns() { _ = number_at(in_table, at, column) }
  all = scores(in_table, measure)
  own = all[at] else fail why_unranked(in_table, at, row, measure)

  spec exact = score_in(in_table, at, measure) else Exact { top: 0 }
  var ahead = 0, level = 0, out_of = 0, leader = at
  for other, score in all {
    spec done = range_list(0, other)

    invariant ahead == done.count(it => is_ahead(score_in(in_table, it, measure), exact, end))
    invariant level == done.count(it => is_level(score_in(in_table, it, measure), exact))
    invariant out_of == done.count(it => score_in(in_table, it, measure) is not none)

    value = score else continue
    spec same = score_in(in_table, other, measure) else exact
    proof ratio.order_is_kept(value, same, own, exact)
    proof ratio.order_is_kept(own, exact, value, same)

    out_of += 1
    versus_own = lead(value, own, end)
    if versus_own > 0 { ahead += 1 }
    if versus_own == 0 { level += 1 }
    if all[leader] is some(best) and lead(value, best, end) > 0 { leader = other }
  }

  Standing { place: ahead + 1, out_of, is_tied: level > 1, leader: in_table.rows[leader].name }
}

// A row that rose from zero has no percentage, but it did rise.
fn why_unranked(in_table: Table, at: Int, row: Str, measure: Measure) -> Problem fails Problem {
  (:percent_change(move) | :difference(move)) = measure else return :wrong_kind
  if in_table.rows[at].is_summary { return :wrong_kind }
  gone = distance(move, number_at(in_table, at, move.from), number_at(in_table, at, move.to))
  if gone is none { :did_not_move(row, move.direction) } else { :no_base }
}

// Returns 1 if a score is ahead of the other, 0 if they're level, and -1 if it's behind.
fn lead(score: Ratio, other: Ratio, end: End) -> Int {
  if end == :top { score.compare(other) } else { other.compare(score) }
}

// Nothing is called the highest or the lowest while another row equals or beats it.
pub proof fn first_place_is_alone(in_table: Table, row: Text, column: Text, end: End, other: Int) {
  claim if Source.rank(row, :column(column), end).value(in_table) returns :standing(real)
      and real.place == 1
      and not real.is_tied
      and in_table.position(:row, row) is some(own)
      and other != own
      and number_in(in_table, other, column) is some(rival)
      and not in_table.rows[other].is_summary {
    number_in(in_table, own, column) is some(number)
      and number.compare(rival) == if end == :top { 1 } else { -1 }
  }

  if in_table.position(:row, row) is some(own)
      and score_in(in_table, own, :column(column)) is some(score) {
    rows = range_list(0, in_table.rows.size)
    count_range(rows, at => is_ahead(score_in(in_table, at, :column(column)), score, end))
    if 0 <= other < rows.size and other != own {
      prove rows[other] == other and rows[own] == own
      prove if is_level(score_in(in_table, other, :column(column)), score) {
        rows.count(at => is_level(score_in(in_table, at, :column(column)), score)) > 1
      }
    }
  }
}
