// A count of the rows whose number in a column is on one side of a number that the editor typed.
import big { power }
import ../numbers/ratio { Exact, Ratio }
import ../tables/table { Row, Table }
import ./ranking
import ./source { Problem }

pub table Side | label: Str {
  more_than    | "more than"
  at_least     | "at least"
  less_than    | "less than"
  at_most      | "at most"
}

// The number is kept as a figure's is, so 4.2 million has 42, one place and a scale of 6.
pub data Threshold { column: Text, side: Side, digits: Int, places: Size = 0, scale: Size = 0 }

pub fn Threshold.number(self) -> Ratio { Ratio.decimal(@digits, @places, shift: @scale) }

spec fn is_counted(row: Row, column: Int, side: Side, limit: Exact) -> Bool {
  if row.is_summary { return false }
  some(:number(number)) = row.cells.get(column)?.entry else return false
  own = number.exact()
  match side {
    :more_than => own.is_above(limit)
    :at_least => not limit.is_above(own)
    :less_than => limit.is_above(own)
    :at_most => not own.is_above(limit)
  }
}

pub spec fn Threshold.exact_count(self, in_table: Table) -> Int {
  column = in_table.position(:column, @column) else return 0
  limit = Exact { top: @digits * power(10, @scale), bottom: power(10, @places) }
  in_table.rows.count(row => is_counted(row, column, @side, limit))
}

pub fn Threshold.count(self, in_table: Table) -> Int fails Problem {
  claim succeeds == ranking.is_readable(in_table, :column(@column))
  claim if succeeds { result == @exact_count(in_table) }

  source.refuse_hidden_total(in_table)
  (column, limit) = (source.find(in_table, :column, @column), @number())
  var count = 0
  for row in in_table.rows {
    if row.column_that_stops([column]) is not none { fail Problem.no_number(row.name, @column) }
    if not row.is_summary and row.cells[column].number() is some(own) and is_on(@side, own, limit) {
      count += 1
    }
  }

  count
}

fn is_on(side: Side, own: Ratio, limit: Ratio) -> Bool {
  order = own.compare(limit)
  match side {
    :more_than => order > 0
    :at_least => order >= 0
    :less_than => order < 0
    :at_most => order <= 0
  }
}
