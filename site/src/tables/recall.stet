// What a revision has to remember of its original, so that no claim is corrected because a number
// or a total row has gone missing.
part of table

// Whether the cell that goes by these names, if there is one, is known to have had a number.
pub spec fn Table.recalls_cell(self, row: Str, column: Str) -> Bool {
  here = @position(:row, row) else return true
  at = @position(:column, column) else return true
  @rows.get(here)?.cells.get(at)?.had_number == true
}

spec fn Table.recalls_row(self, row: Row, columns: [Column]) -> Bool {
  every at, column in columns {
    row.cells.get(at)?.entry is not some(:number(_)) or @recalls_cell(row.name, column.name)
  }
}

pub spec fn Table.recalls(self, original: Table) -> Bool {
  every row in original.rows { @recalls_row(row, original.columns) }
}

// Notes which of a revision's cells had a number in the original.
pub fn Table.recall(edit self, original: Table) {
  claim @recalls(original)

  rows = pairing.counterparts(original, self, :row).map(found => found.position())
  columns = pairing.counterparts(original, self, :column).map(found => found.position())
  (gone, new) = (pairing.gone_rows(original, self), pairing.new_rows(original, self))
  note_possible_renames(edit @rows, new, original, gone, columns)
  for old_row, row in original.rows {
    invariant every done in 0..old_row {
      is_noted(@rows, rows[done], columns, original.rows[done].cells)
    }

    here = rows[old_row] else continue
    for old_column, cell in row.cells {
      invariant every done in 0..old_row {
        is_noted(@rows, rows[done], columns, original.rows[done].cells)
      }

      invariant is_noted(@rows, here, columns, row.cells[..old_column])

      if cell.entry is :number(_) and columns[old_column] is some(column) {
        @rows[here].cells[column].had_number = true
      }
    }
  }

  for at, edit column in @columns { column.add_up(@rows, at) }
}

// Any new row may be one that has gone, under another name such as "Oakham [c]".
fn note_possible_renames(
  edit revised: [Row],
  new: [Int],
  original: Table,
  gone: [Int],
  columns: [Int?],
) {
  for old_column, position in columns {
    column = position else continue
    if not gone.any(at => original.rows[at].cells[old_column].entry is :number(_)) { continue }
    for at in new { revised[at].cells[column].had_number = true }
  }
}

// Whether these cells of the original have been noted in the row that they went to.
spec fn is_noted(rows: [Row], row: Int?, columns: [Int?], cells: [Cell]) -> Bool {
  every at, cell in cells {
    if cell.entry is :number(_) and row is some(here) and columns.get(at) is some(some(column)) {
      rows.get(here)?.cells.get(column)?.had_number == true
    }
  }
}

// If the original had a total row, this has one or is known to have lost it, perhaps to a new row.
pub spec fn Table.recalls_total(self, original: Table) -> Bool {
  :row(total) = original.total else return true
  @total is :row(_)
    or (@total is :lost(_) and every at in 0..@rows.size {
      @has(:row, original.rows[total].name)
        or not pairing.is_new_row(original, self, at)
        or @hidden_total is not none
    })
}

// Settles which of a revision's rows is the total. `marked` names those that the editor has marked.
pub fn Table.recall_total(edit self, original: Table, marked: [Text]) {
  claim @recalls_total(original)
  claim not (old self).recalls(original) or @recalls(original)

  if original.total is :row(at) {
    @follow_sole_total(original, original.rows[at].name, marked)
  } else if original.rows.any(row => row.is_total) {
    @follow_several_totals(original, marked)
  }
}

// The total is the revision's only total row, or else the one of that name, or else the one that
// she has marked.
fn Table.follow_sole_total(edit self, original: Table, name: Str, marked: [Text]) {
  if @total is :row(_) { return }
  named = @position(:row, name)
  @total = if named is some(at) and @rows[at].is_total {
    :row(at)
  } else if @marked_rows(marked) is [only] {
    :row(only)
  } else {
    :lost(name)
  }

  if @total is :lost(_)
      and not @has(:row, name)
      and not pairing.new_rows(original, self).is_empty() {
    @hidden_total = name
  }
}

// One of several doesn't become the whole because the others have gone, unless she has marked it.
fn Table.follow_several_totals(edit self, original: Table, marked: [Text]) {
  if @total is :row(at) and not @marked_rows(marked).has(at) { @total = :sum }
  if pairing.new_rows(original, self).any(at => not @rows[at].is_summary) {
    @hidden_total =
      original.rows.first_where(row => row.is_total and not @has(:row, row.name))?.name
  }
}

fn Table.marked_rows(self, marked: [Text]) -> List<Int> {
  total_rows(@rows).filter(at => marked.any(name => name.equals_no_case_ascii(@rows[at].name)))
}
