// A total row that isn't named like one. Only the editor can tell "England" from a town that
// happens to be as large as all the others.
import ./table { Row, Table }

pub data Answer { row: Text, is_total: Bool }

pub fn marked(answers: [Answer]) -> List<Text> {
  answers.filter(answer => answer.is_total).map(answer => answer.row)
}

// The row that the editor has to be asked about. The original's comes first, and a revision doesn't
// settle it, since the claims were matched against the original.
pub fn question(original: Table, latest: Table, answers: [Answer]) -> Text? {
  (suspects(original) + suspects(latest)).first_where(
    row => not answers.any(answer => answer.row.equals_no_case_ascii(row))
  )
}

// The first and the last of three or more ordinary rows, if they're the sum of the others.
fn suspects(from: Table) -> List<Text> {
  if from.total_row() is not none { return [] }
  ordinary = List.filled_by(from.rows.size, at => at).filter(at => not from.rows[at].is_summary)
  [first, _, .., last] = ordinary else return []
  [first, last].filter(at => is_sum_of_others(from.rows[at], from)).map(at => from.rows[at].name)
}

// A column's sum has this row in it too, so it's twice the row's own number.
fn is_sum_of_others(row: Row, from: Table) -> Bool {
  for at, column in from.columns {
    own = row.cells[at].number() else continue
    if own.sign() != 0 and column.sum?.compare(own.times(2)) == 0 { return true }
  }

  false
}
