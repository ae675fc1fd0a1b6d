// The cells and calculations of a table that a figure might have come from.
import ../links/source { Move, Source, Term }
import ../links/verdict
import ../numbers/ratio { Ratio }
import ../tables/names
import ../tables/table { Column, Table }
import ../words/figure { Unit }
import ../words/trend
import ./layout { Layout }

// `size` is close to the source's value in this unit, which makes the catalog quick to search.
pub data Entry { source: Source, unit: Unit, size: F64 }

// Every cell is listed, and the calculations for whole columns and for these rows.
pub fn catalog(from: Table, shape: Layout, rows: [Text]) -> List<Entry> {
  listed = cells(from) + sums(from, shape, rows) + shares(shape, rows) + changes(from, shape, rows)
  listed.flat_map(((found, units)) => {
    value = found.value(from) catch _ { return [] }
    units.filter_map(unit => {
      size = verdict.in_unit(value, unit) catch _ { return none }
      Entry { source: found, unit, size: size.approximate() }
    })
  })
}

// A source, and the units that a story might give it in.
type Listing = (Source, List<Unit>)

fn cells(from: Table) -> List<Listing> {
  total = from.total_row().map(at => from.rows[at].name)
  from.columns.filter(column => column.has_numbers()).flat_map(column => {
    terms = from.rows
      .filter(row => not (column.can_add and row.name == total))
      .map(row => Term.cell(row.name, column.name))

    units = units_of(from, column)
    amounts = terms.map(term => (Source.amount(term), units))
    if column.is_percent or not is_within(from, column, 1) { return amounts }
    amounts + terms.map(term => (Source.proportion(term), [Unit.percent].list()))
  })
}

// A column of small numbers may be percentages, whether or not it says so.
fn units_of(from: Table, column: Column) -> List<Unit> {
  var units: List<Unit> = if column.is_percent { [:percent] } else { [:plain] }
  if not column.is_percent and column.currency.is_empty() and is_within(from, column, 100) {
    units.push(:percent)
  }

  if names.says_change(column.name) { units.push(:points) }
  if names.words(column.name).has("ratio") { units.push(:times) }
  units
}

fn is_within(from: Table, column: Column, limit: Int) -> Bool {
  at = from.position(:column, column.name) else return false
  from.rows.all(
    row => row.cells[at].number() is not some(value) or value.abs().compare(Ratio.whole(limit)) <= 0
  )
}

fn sums(from: Table, shape: Layout, rows: [Text]) -> List<Listing> {
  var found: List<Listing> = [(:row_count, [:plain])]
  has_average = from.rows.any(row => row.is_summary and not row.is_total)
  for column in shape.columns {
    if column.can_add { found.push((:amount(:total(column.name)), [:plain])) }
    if not has_average {
      found.push((:amount(:average(column.name)), units_of(from, column)))
    }
  }

  for columns in shape.sums_across() {
    for row in rows { found.push((:amount(:across(row, columns)), [:plain])) }
  }

  for (earlier, later) in shape.column_pairs() {
    for direction in [trend.Direction.up, :down] {
      found.push((:move_count(Move { from: earlier.name, to: later.name, direction }), [:plain]))
    }
  }

  found
}

fn shares(shape: Layout, rows: [Text]) -> List<Listing> {
  var found = List<Source>()
  for column in shape.columns.filter(column => column.can_add) {
    for row in rows {
      found.push(:share(:cell(row, column.name), :total(column.name)))
    }
  }

  for (part, whole) in shape.parts_and_wholes() {
    found.push(:share(:total(part), :total(whole)))
    for row in rows { found.push(:share(:cell(row, part), :cell(row, whole))) }
  }

  for columns in shape.sums_across() {
    // One year's share of several years is seldom news.
    for column in columns.filter(name => not names.is_period(name)) {
      for row in rows {
        found.push(:share(:cell(row, column), :across(row, columns)))
      }
    }
  }

  found.map(share => (share, [Unit.percent].list()))
}

pub fn changes(from: Table, shape: Layout, rows: [Text]) -> List<Listing> {
  var found = List<Listing>()
  for (earlier, later) in shape.column_pairs() {
    units = change_units(from, later)
    if layout.overall(from, earlier) is some(before)
        and layout.overall(from, later) is some(after) {
      found.push((:change(before, after), units))
    }

    for row in rows {
      found.push((:change(:cell(row, earlier.name), :cell(row, later.name)), units))
    }
  }

  wanted = Set.of(rows)
  periods = shape.row_pairs().filter(pair => wanted.has(pair.0) or wanted.has(pair.1))
  found + changes_between(from, shape, periods)
}

// Each column's change from an earlier row to a later one.
pub fn changes_between(from: Table, shape: Layout, periods: [(Text, Text)]) -> List<Listing> {
  var found = List<Listing>()
  for column in shape.columns {
    units = change_units(from, column)
    for (earlier, later) in periods {
      found.push((:change(:cell(earlier, column.name), :cell(later, column.name)), units))
    }
  }

  found
}

// These rows added up, as a figure. There are too many sets of rows to list them all beforehand.
pub fn sums_of(rows: List<Text>, shape: Layout) -> List<Source> {
  shape.columns
    .filter(column => column.can_add)
    .map(column => Source.amount(:sum(rows, column.name)))
}

pub fn shares_of(
  rows: List<Text>,
  shape: Layout,
  parts_and_wholes: [(Text, Text)],
) -> List<Source> {
  of_all = shape.columns
    .filter(column => column.can_add)
    .map(column => Source.share(:sum(rows, column.name), :total(column.name)))

  of_all
    + parts_and_wholes.map(((part, whole)) => Source.share(:sum(rows, part), :sum(rows, whole)))
}

pub fn changes_of(rows: List<Text>, shape: Layout) -> List<Source> {
  shape.column_pairs()
    .filter(((earlier, later)) => earlier.can_add and later.can_add)
    .map(((earlier, later)) => Source.change(:sum(rows, earlier.name), :sum(rows, later.name)))
}

fn change_units(from: Table, column: Column) -> List<Unit> {
  var units: List<Unit> = [:percent, :times, :plain]
  if units_of(from, column).has(:percent) { units.push(:points) }
  units
}
