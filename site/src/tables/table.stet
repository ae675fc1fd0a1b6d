// A table whose rows and columns are known by name, so that a link still finds its cells when a
// revision has put them in another order.
import ../numbers/ratio { Ratio, exact_sum }
import ./pairing

part recall

pub type Entry = number(Ratio) | blank | words

pub data Cell {
  text: Text,
  entry: Entry,
  // In a revision, this says that the original had a number here, or may have under another name.
  had_number: Bool = false,
}

pub fn Cell.number(self) -> Ratio? {
  if @entry is :number(value) { value } else { none }
}

// A total is one kind of summary, whether its name says so or the editor has.
pub data Row { name: Text, cells: List<Cell>, is_summary: Bool, is_total: Bool }

// Where this row keeps a calculation over these columns from being made. Words may be a typo for
// any number, and a blank is only skipped if the original left the row out too.
pub fn Row.column_that_stops(self, columns: [Int]) -> Int? {
  if @is_summary { return none }
  was_used = columns.all(at => @cells[at].had_number)
  columns.first_where(at => @cells[at].entry is :words or (was_used and @cells[at].entry is :blank))
}

pub data Column {
  name: Text,
  is_numeric: Bool,
  is_percent: Bool,
  // Counts and sums of money can be added up, and rates can't.
  can_add: Bool,
  currency: Text,
  // The table works out these three, from the rows that aren't summaries. The sum is none if one of
  // them has words for a number, and the count is how many have a number. The column is blanked if
  // one is blank where the original had a number.
  sum: Ratio? = none,
  count: Int = 0,
  is_blanked: Bool = false,
}

// A column that's mostly "<5" isn't numeric, but a story may still cite one of its numbers.
pub fn Column.has_numbers(self) -> Bool { @is_numeric or @count > 0 }

// The numbers in a column, apart from its summaries.
pub spec fn numbers_in(rows: [Row], column: Int) -> [Ratio] {
  rows.flat_map(row => {
    if not row.is_summary and row.cells.get(column)?.entry is some(:number(value)) {
      [value]
    } else {
      []
    }
  })
}

pub spec fn has_words(rows: [Row], column: Int) -> Bool {
  any row in rows {
    not row.is_summary and row.cells.get(column)?.entry is some(:words)
  }
}

pub spec fn has_blanked(rows: [Row], column: Int) -> Bool {
  any row in rows {
    not row.is_summary
      and row.cells.get(column) is some(cell)
      and cell.had_number
      and cell.entry is :blank
  }
}

spec fn Column.adds_up(self, rows: [Row], at: Int) -> Bool {
  @count == numbers_in(rows, at).size and @is_blanked == has_blanked(rows, at) and match @sum {
    some(sum) => not has_words(rows, at) and sum.equals(exact_sum(numbers_in(rows, at)))
    none => has_words(rows, at)
  }
}

fn Column.add_up(edit self, rows: [Row], at: Int) {
  claim @adds_up(rows, at)

  var numbers = List<Ratio>(), is_readable = true, is_blanked = false
  for row in rows {
    if row.is_summary { continue }
    match row.cells[at].entry {
      :number(value) => numbers.push(value)
      :words => is_readable = false
      :blank => if row.cells[at].had_number { is_blanked = true }
    }
  }

  @sum = if is_readable { ratio.sum(numbers) } else { none }
  @count = numbers.size
  @is_blanked = is_blanked
}

pub type Axis = row | column

// A row or a column that the revision has given another name.
pub data Rename { axis: Axis, original: Text, revised: Text }

pub type Unfound = missing(axis: Axis, name: Text) | repeated(axis: Axis, name: Text)

// Where a column's total comes from.
pub type Total =
  | row(Int)
  // The table has no total row, or several, so its ordinary rows are added up.
  | sum
  // The original had this one total row, and none of the revision's has taken its place.
  | lost(name: Text)

pub type Table {
  // These are the headings of the columns that name the rows, which `columns` leaves out.
  pub readonly key_headings: List<Text>,
  pub readonly columns: List<Column>,
  pub readonly rows: List<Row>,
  pub readonly total: Total,
  // In a revision, this names a total row of the original that a new row may be, so the ordinary
  // rows can't be added, ranked or counted. An original may have had several, so this can go with
  // any kind of `total`.
  pub readonly hidden_total: Text? = none,
  pub readonly has_decimal_commas: Bool,
  positions: Map<(Axis, Text), List<Int>>,
}
  claim every at, column in @columns { column.adds_up(@rows, at) }
  claim @total is not :row(at) or 0 <= at < @rows.size

pub fn Table.new(
  key_headings: List<Text>,
  take columns: List<Column>,
  take rows: List<Row>,
  has_decimal_commas: Bool,
) -> Table {
  // A name finds the one row or column that has it, and nothing if there are none or several.
  claim every name: Text {
    finds(result.position(:row, name), result.rows.map(row => row.name), name)
      and finds(result.position(:column, name), result.columns.map(column => column.name), name)
  }

  for at, edit column in columns { column.add_up(rows, at) }

  var positions = Map<(Axis, Text), List<Int>>()
  list_names(edit positions, :row, rows.map(row => row.name))
  list_names(edit positions, :column, columns.map(column => column.name))

  // Several totals are subtotals, and none of them can be trusted to be the whole.
  total = if total_rows(rows) is [only] { Total.row(only) } else { :sum }
  Table { key_headings, columns, rows, total, has_decimal_commas, positions }
}

fn total_rows(rows: [Row]) -> List<Int> {
  List.filled_by(rows.size, at => at).filter(at => rows[at].is_total)
}

pub fn Table.total_row(self) -> Int? {
  if @total is :row(at) { at } else { none }
}

// Where a name is among the first `count` names.
spec fn places(all: [Text], count: Int, lower: Str) -> [Int] {
  require 0 <= count <= all.size

  range_list(0, count).filter(at => all[at].lower_ascii() == lower)
}

spec fn finds(found: Int?, all: [Text], name: Str) -> Bool {
  found == if places(all, all.size, name.lower_ascii()) is [only] { some(only) } else { none }
}

fn list_names(edit positions: Map<(Axis, Text), List<Int>>, axis: Axis, all: [Text]) {
  proved require every lower: Text { not positions.has((axis, lower)) }
  claim every lower: Text {
    (positions.get((axis, lower)) else []) == places(all, all.size, lower)
  }

  claim every other: (Axis, Text) {
    other.0 == axis or positions.get(other) == (old positions).get(other)
  }

  for at, name in all {
    invariant every lower: Text {
      (positions.get((axis, lower)) else []) == places(all, at, lower)
    }

    invariant every other: (Axis, Text) {
      other.0 == axis or positions.get(other) == (old positions).get(other)
    }

    positions.get_or_insert(key(axis, name), []).push(at)
  }
}

fn key(axis: Axis, name: Str) -> (Axis, Text) { (axis, name.lower_ascii()) }

// Fails if two have the name, since taking the first could check a claim against the wrong one.
pub fn Table.find(self, axis: Axis, name: Str) -> Int {
  found = @positions.get(key(axis, name)) else fail Unfound.missing(axis, name)
  [only] = found else fail Unfound.repeated(axis, name)
  only
}

pub fn Table.position(self, axis: Axis, name: Str) -> Int? {
  @find(axis, name) catch _ { return none }
}

// Every row or column that goes by this name.
pub fn Table.positions_of(self, axis: Axis, name: Str) -> [Int] {
  @positions.get(key(axis, name)) else []
}

pub fn Table.has(self, axis: Axis, name: Str) -> Bool { @positions.has(key(axis, name)) }

pub fn Table.names(self, axis: Axis) -> List<Text> {
  if axis == :row { @rows.map(row => row.name) } else { @columns.map(column => column.name) }
}

// Lets a row or a column be found by its old name too.
pub fn Table.follow(edit self, rename: Rename) {
  // A name that the table has never comes to mean another row or column.
  claim every axis: Axis, name: Text {
    not (old self).has(axis, name) or @position(axis, name) == (old self).position(axis, name)
  }

  if @has(rename.axis, rename.original) { return }
  found = copy (@positions.get(key(rename.axis, rename.revised)) else return)
  @positions[key(rename.axis, rename.original)] = found
}
