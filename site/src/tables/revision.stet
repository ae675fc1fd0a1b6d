// What a revision did to a table.
import ./table { Table }

// For each cell of the revision, what the original had there, if that was different.
pub fn former_texts(original: Table, revised: Table) -> List<List<Text?>> {
  old_rows = Map.of(counterparts(original, revised, :row), pair => pair)
  old_columns = Map.of(counterparts(original, revised, :column), pair => pair)
  List.filled_by(revised.rows.size, row => List.filled_by(revised.columns.size, column => {
    before = original.rows[try old_rows.get(row)].cells[try old_columns.get(column)]
    if are_same(before, revised.rows[row].cells[column]) { none } else { some(before.text) }
  }))
}

// Pairs of a position in the revision and the one that it had in the original.
fn counterparts(original: Table, revised: Table, axis: table.Axis) -> List<(Int, Int)> {
  original.names(axis)
    .filter_map(name => (try revised.position(axis, name), try original.position(axis, name)))
}

// How much changed, as in "2 cells changed, 1 row added".
pub fn summary(original: Table, revised: Table, former: [List<Text?>]) -> Text {
  changed = former.sum(row => row.count(text => text is not none))
  var parts: List<Text> = ["{changed.with_noun("cell", "cells")} changed"]
  for axis in table.Axis.all {
    added = new_names(original, revised, axis).size
    gone = original.names(axis).count(name => not revised.has(axis, name))
    if added > 0 {
      parts.push("{added.with_noun(axis.name, "{axis.name}s")} added")
    }

    if gone > 0 {
      parts.push("{gone.with_noun(axis.name, "{axis.name}s")} gone")
    }
  }

  parts.join(", ")
}

// The revision's rows or columns that answer to none of the original's.
pub fn new_names(original: Table, revised: Table, axis: table.Axis) -> List<Text> {
  taken = Set.of(counterparts(original, revised, axis).map(pair => pair.0))
  revised.names(axis).filter(name => revised.position(axis, name) is some(at) and not taken.has(at))
}

// Which of the wanted rows have gone, or have a cell that's different or gone. One that has been
// renamed goes by both of its names.
pub fn changed_rows(original: Table, revised: Table, wanted: Set<Text>) -> List<Text> {
  columns = revised.positions_of(:column, original.names(:column))
  var changed = List<Text>()
  for at, position in revised.positions_of(:row, original.names(:row)) {
    was = original.rows[at]
    here = position else {
      changed.push(was.name)
      continue
    }

    now = revised.rows[here]
    if not wanted.has(was.name) and not wanted.has(now.name) { continue }
    is_newly_repeated =
      revised.position(:row, was.name) is none and original.position(:row, was.name) is not none
    if is_newly_repeated or has_changed(was, now, columns) { changed += [was.name, now.name] }
  }

  changed.filter(name => wanted.has(name))
}

// `columns` says where each of the original's is in the revision.
fn has_changed(was: table.Row, now: table.Row, columns: [Int?]) -> Bool {
  for at, cell in was.cells {
    is_same = if columns[at] is some(column) {
      are_same(cell, now.cells[column])
    } else {
      cell.entry is :blank
    }

    if not is_same { return true }
  }

  false
}

// "1204" and "1,204.0" are the same number.
fn are_same(before: table.Cell, after: table.Cell) -> Bool {
  if before.entry is :number(was) and after.entry is :number(now) { return was.compare(now) == 0 }
  before.text == after.text
}

// The columns whose total row added up in the original, and doesn't any more. Claims about a total
// go by that row, so one that nobody updated would keep them looking true.
pub fn stale_totals(original: Table, revised: Table) -> List<Text> {
  revised.names(:column)
    .filter(name => adds_up(original, name) == true and adds_up(revised, name) == false)
}

fn adds_up(checked: Table, name: Str) -> Bool? {
  column = try checked.position(:column, name)
  stated = try checked.rows[try checked.total_row].cells[column].number()
  (try checked.columns[column].sum).compare(stated) == 0
}
