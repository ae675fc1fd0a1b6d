// The rows that stop a calculation or are left out of it, to show the editor. The verdict doesn't
// come from here.
import ../tables/table { Row, Table }
import ./source { Source, Term }

pub type Gap = stops | blank | no_base

// The rows that have this kind of gap, in the table's order.
pub fn rows_with(gap: Gap, of: Source, in_table: Table) -> List<Text> {
  reads = columns_read(of, in_table)
    .map(names => names.filter_map(name => in_table.position(:column, name)))

  in_table.rows
    .filter(row => not row.is_summary and reads.any(columns => gap_in(row, columns, of) == gap))
    .map(row => row.name)
}

// A row takes part in each of these if it has a number in all of its columns.
fn columns_read(of: Source, in_table: Table) -> List<List<Text>> {
  match of {
    :amount(term) | :proportion(term) => summed(term, in_table)
    :share(one, other) | :change(one, other) => summed(one, in_table) + summed(other, in_table)
    :rank(_, measure, _) => [measure.columns()]
    :move_count(move) => [[move.from, move.to]]
    :threshold_count(limit) => [[limit.column]]
    :row_count => []
  }
}

fn summed(term: Term, in_table: Table) -> List<List<Text>> {
  match term {
    :total(_) if in_table.total is not :sum => []
    :total(column) | :average(column) => [[column]]
    :cell(_, _) | :across(_, _) | :sum(_, _) => []
  }
}

fn gap_in(row: Row, columns: [Int], of: Source) -> Gap? {
  if row.column_that_stops(columns) is not none { return :stops }
  numbers = columns.filter_map(at => row.cells[at].number())
  if numbers.size < columns.size { return :blank }
  :rank(_, :percent_change(move), _) = of else return none
  [from, to] = numbers else return none
  has_moved = to.compare(from) == if move.direction == :up { 1 } else { -1 }
  if has_moved and from.sign() <= 0 { :no_base } else { none }
}
