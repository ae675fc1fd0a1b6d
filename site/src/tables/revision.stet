// What a revision did to a table.
import ./table { Table }

// For each cell of the revision, what the original had there, if that was different.
pub fn former_texts(original: Table, revised: Table) -> List<List<Text?>> {
  old_rows = Map.of(counterparts(original, revised, :row), pair => pair)
  old_columns = Map.of(counterparts(original, revised, :column), pair => pair)
  List.filled_by(revised.rows.size, row => List.filled_by(revised.columns.size, column => {
    before = original.rows[try old_rows.get(row)].cells[try old_columns.get(column)]
    if are_same(before, revised.rows[row].cells[column]) { none } else { some(before.text) }
  }))
}

// Pairs of a position in the revision and the one that it had in the original.
fn counterparts(original: Table, revised: Table, axis: table.Axis) -> List<(Int, Int)> {
  original.names(axis)
    .filter_map(name => (try revised.position(axis, name), try original.position(axis, name)))
}

// The revision's rows or columns that answer to none of the original's.
pub fn new_names(original: Table, revised: Table, axis: table.Axis) -> List<Text> {
  taken = Set.of(counterparts(original, revised, axis).map(pair => pair.0))
  revised.names(axis).filter(name => revised.position(axis, name) is some(at) and not taken.has(at))
}

// "1204" and "1,204.0" are the same number.
fn are_same(before: table.Cell, after: table.Cell) -> Bool {
  if before.entry is :number(was) and after.entry is :number(now) { return was.compare(now) == 0 }
  before.text == after.text
}

// The columns whose total row added up in the original, and doesn't any more. Claims about a total
// go by that row, so one that nobody updated would keep them looking true.
pub fn stale_totals(original: Table, revised: Table) -> List<Text> {
  revised.names(:column)
    .filter(name => adds_up(original, name) == true and adds_up(revised, name) == false)
}

fn adds_up(checked: Table, name: Str) -> Bool? {
  column = try checked.position(:column, name)
  stated = try checked.rows[try checked.total_row].cells[column].number()
  (try checked.columns[column].sum).compare(stated) == 0
}
