// What a revision did to a table, to show the editor.
import ./pairing { Counterpart, counterparts }
import ./table { Table }

// For each cell of the revision, what the original had there, if that was different.
pub fn former_texts(original: Table, revised: Table) -> List<List<Text?>> {
  old_rows = pairing.origins(counterparts(original, revised, :row))
  old_columns = pairing.origins(counterparts(original, revised, :column))
  List.filled_by(revised.rows.size, row => List.filled_by(revised.columns.size, column => {
    before = original.rows[try old_rows.get(row)].cells[try old_columns.get(column)]
    if are_same(before, revised.rows[row].cells[column]) { none } else { some(before.text) }
  }))
}

// How much changed, as in "2 cells changed, 1 row added".
pub fn summary(original: Table, revised: Table, former: [List<Text?>]) -> Text {
  changed = former.sum(row => row.count(text => text is not none))
  var parts: List<Text> = ["{changed.with_noun("cell", "cells")} changed"]
  for axis in table.Axis.all {
    pairs = counterparts(original, revised, axis)
    (added, gone) = (unpaired(revised, axis, pairs).size, pairs.count(found => found is :gone))
    if added > 0 {
      parts.push("{added.with_noun(axis.name, "{axis.name}s")} added")
    }

    if gone > 0 {
      parts.push("{gone.with_noun(axis.name, "{axis.name}s")} gone")
    }
  }

  parts.join(", ")
}

// The revision's rows or columns that may be one of the original's under a new name.
pub fn new_names(original: Table, revised: Table, axis: table.Axis) -> List<Text> {
  unpaired(revised, axis, counterparts(original, revised, axis))
}

// The names that a link could use, and that have no sure pair.
fn unpaired(revised: Table, axis: table.Axis, pairs: [Counterpart]) -> List<Text> {
  taken = pairing.origins(pairs)
  revised.names(axis).filter(name => revised.position(axis, name) is some(at) and not taken.has(at))
}

// Which of the wanted rows have gone, or have a cell that's different or gone. One that has been
// renamed goes by both of its names.
pub fn changed_rows(original: Table, revised: Table, wanted: Set<Text>) -> List<Text> {
  columns = counterparts(original, revised, :column)
  var changed = List<Text>()
  for at, found in counterparts(original, revised, :row) {
    was = original.rows[at]
    here = found.position() else {
      changed.push(was.name)
      continue
    }

    now = revised.rows[here]
    if not wanted.has(was.name) and not wanted.has(now.name) { continue }
    is_newly_repeated = found is :guessed(_) and original.position(:row, was.name) is not none
    if is_newly_repeated or has_changed(was, now, columns) { changed += [was.name, now.name] }
  }

  changed.filter(name => wanted.has(name))
}

// `columns` says where each of the original's is in the revision.
fn has_changed(was: table.Row, now: table.Row, columns: [Counterpart]) -> Bool {
  for at, cell in was.cells {
    is_same = if columns[at].position() is some(column) {
      are_same(cell, now.cells[column])
    } else {
      cell.entry is :blank
    }

    if not is_same { return true }
  }

  false
}

// "1204" and "1,204.0" are the same number.
fn are_same(before: table.Cell, after: table.Cell) -> Bool {
  if before.entry is :number(was) and after.entry is :number(now) { return was.compare(now) == 0 }
  before.text == after.text
}

// The columns whose total row added up in the original, and doesn't any more. Claims about a total
// go by that row, so one that nobody updated would keep them looking true.
pub fn stale_totals(original: Table, revised: Table) -> List<Text> {
  revised.names(:column)
    .filter(name => adds_up(original, name) == true and adds_up(revised, name) == false)
}

fn adds_up(checked: Table, name: Str) -> Bool? {
  column = try checked.position(:column, name)
  stated = try checked.rows[try checked.total_row()].cells[column].number()
  (try checked.columns[column].sum).compare(stated) == 0
}
