// The rows and columns that a source reads.
import ./source { Source, Term }

// Some cells of one column: a single row's, or every row's.
pub data Input { row: Text?, column: Text }

// The cells that the claim is about. A rank is about one row, though it reads the others too.
pub fn subjects(of: Source) -> List<Input> {
  match of {
    :amount(term) | :proportion(term) => inputs(term)
    :share(part, _) => inputs(part)
    :change(from, to) => inputs(to) + inputs(from)
    :rank(row, measure, _) => measure.columns().reversed().map(column => Input { row, column })
    :row_count => []
    :threshold_count(limit) => [Input { row: none, column: limit.column }]
    :move_count(move) => [
      Input { row: none, column: move.to },
      Input { row: none, column: move.from },
    ]
  }
}

// The cells that those are measured against.
pub fn backdrop(of: Source) -> List<Input> {
  match of {
    :share(_, whole) => inputs(whole)
    :rank(_, measure, _) => measure.columns().map(column => Input { row: none, column })
    else => []
  }
}

pub fn all(of: Source) -> List<Input> { subjects(of) + backdrop(of) }

fn inputs(term: Term) -> List<Input> {
  match term {
    :cell(row, column) => [Input { row, column }]
    :total(column) | :average(column) => [Input { row: none, column }]
    :across(row, columns) => columns.map(column => Input { row, column })
    :sum(rows, column) => rows.map(row => Input { row, column })
  }
}
