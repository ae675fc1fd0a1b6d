// Which parts of a table it makes sense to compare or add up. Without this, any two columns could
// be combined, and nearly every figure would match something by chance.
import ../links/source { Term }
import ../tables/names
import ../tables/periods { extreme, in_time_order }
import ../tables/table { Column, Table }

// Up to this many periods, any two are compared. Past it, each is compared with the next and the
// last.
const few_periods = 5

pub type Layout {
  pub readonly columns: List<Column>,
  // These are the rows that aren't summaries, oldest first if they're periods.
  pub readonly rows: List<Text>,
  pub readonly are_rows_periods: Bool,
  // Each of these has the columns that measure one thing at different times, oldest first.
  series: List<List<Column>>,
}

pub fn Layout.of(source: Table) -> Layout {
  columns = source.columns.filter(column => column.is_numeric)
  rows = source.rows.filter(row => not row.is_summary).map(row => row.name)
  are_rows_periods = rows.all(name => names.is_period(name) and not name.contains(", "))
  series = columns
    .group_by(column => names.topic(column.name))
    .values()
    .filter(group => group.size > 1)
    .map(group => in_time_order(group, column => column.name))

  Layout {
    columns,
    rows: if are_rows_periods { in_time_order(rows, name => name) } else { rows },
    are_rows_periods,
    series,
  }
}

// Pairs of an earlier and a later column. In a small table with no dates, such as one of budget and
// spending, any two will do, and only a word such as "previous" changes their order.
pub fn Layout.column_pairs(self) -> List<(Column, Column)> {
  if @series.is_empty() and @columns.size <= 3 and not @are_rows_periods {
    return pairs(@columns.sorted_by(column => extreme(column.name)))
      .filter(((one, other)) => one.can_add == other.can_add and one.currency == other.currency)
  }

  @series.flat_map(group => pairs(group))
}

pub fn Layout.row_pairs(self) -> List<(Text, Text)> {
  if @are_rows_periods { pairs(@rows) } else { [] }
}

// The same, as if the table had only these rows.
pub fn Layout.pairs_among(self, rows: [Text]) -> List<(Text, Text)> {
  if @are_rows_periods { pairs(@rows.filter(row => rows.has(row))) } else { [] }
}

fn pairs<T: Copy + Owned>(periods: [T]) -> List<(T, T)> {
  var found = List<(T, T)>()
  for later in 0..periods.size {
    is_open = periods.size <= few_periods or later == periods.size - 1
    for earlier in (if is_open { 0 } else { max(0, later - 1) })..later {
      found.push((periods[earlier], periods[later]))
    }
  }

  found
}

// The sets of columns that a row might be added across: its years, or else its categories.
pub fn Layout.sums_across(self) -> List<List<Text>> {
  categories = @columns.filter(column => not names.is_total(column.name))
  groups = if @series.is_empty() {
    categories.group_by(column => column.currency).values()
  } else {
    copy @series
  }

  groups
    .map(group => group.filter(column => column.can_add).map(column => column.name))
    .filter(group => group.size > 1)
}

// Pairs of a part and its whole, such as evictions and households.
pub fn Layout.parts_and_wholes(self) -> List<(Text, Text)> {
  counts = @columns.filter(column => column.can_add)
  counts.flat_map(part => {
    counts
      .filter(whole => can_be_part_of(part, whole) and @is_past(part.name) == @is_past(whole.name))
      .map(whole => (part.name, whole.name))
  })
}

fn can_be_part_of(part: Column, whole: Column) -> Bool {
  if names.topic(part.name) == names.topic(whole.name) or part.currency != whole.currency {
    return false
  }

  if names.year_in(whole.name) is some(year)
      and names.year_in(part.name) is some(other)
      and year != other {
    return false
  }

  part.sum is some(smaller) and whole.sum is some(larger) and smaller.compare(larger) < 0
}

// Whether a later column measures the same thing.
pub fn Layout.is_past(self, column: Str) -> Bool {
  @series.any(group => group[..group.size - 1].any(earlier => earlier.name == column))
}

// The same cell or calculation, one period earlier. There are two if both rows and columns are
// periods.
pub fn Layout.periods_before(self, term: Term) -> List<Term> {
  found: List<Term?> = match term {
    :cell(row, column) => [
      @column_before(column).map(earlier => Term.cell(row, earlier)),
      @row_before(row).map(earlier => Term.cell(earlier, column)),
    ]
    :total(column) => [@column_before(column).map(earlier => Term.total(earlier))]
    :average(column) => [@column_before(column).map(earlier => Term.average(earlier))]
    :across(row, columns) => [@row_before(row).map(earlier => Term.across(earlier, columns))]
    :sum(rows, column) => [
      @column_before(column).map(earlier => Term.sum(rows, earlier)),
      @rows_before(rows).map(earlier => Term.sum(earlier, column)),
    ]
  }

  found.filter_map(earlier => earlier)
}

fn Layout.column_before(self, name: Str) -> Text? {
  @column_pairs()
    .map(((earlier, later)) => (earlier.name, later.name))
    .last_where(((earlier, later)) => {
      are_periods = not @series.is_empty() or extreme(earlier) < extreme(later)
      are_periods and later.equals_no_case_ascii(name)
    })?.0
}

// The row before "Ashby, 2026" is "Ashby, 2025", wherever the other towns' rows are.
fn Layout.row_before(self, name: Str) -> Text? {
  if @are_rows_periods { return one_before(name, @rows) }
  subject = name.split_text(", ").list().filter(part => not names.is_period(part))
  if subject.join(", ") == name { return none }
  own = @rows.filter(row => subject.all(part => row.split_text(", ").list().has(part)))
  one_before(name, in_time_order(own, row => row))
}

// The rows before Q3 and Q4 are Q1 and Q2, so it steps back until it's clear of them all.
fn Layout.rows_before(self, chosen: [Text]) -> List<Text>? {
  var earlier = chosen.list()
  for _ in chosen {
    earlier = earlier.filter_map(row => @row_before(row))
    if earlier.size < chosen.size { return none }
    if not earlier.any(row => chosen.any(own => own.equals_no_case_ascii(row))) { return earlier }
  }

  none
}

fn one_before(name: Str, in_order: [Text]) -> Text? {
  in_order.get((try in_order.find_where(other => other.equals_no_case_ascii(name))) - 1)
}

// A column as a whole. Rates have no total unless the table gives one.
pub fn overall(source: Table, column: Column) -> Term? {
  if column.can_add { return :total(column.name) }
  summary = source.total_row() else source.rows.find_where(row => row.is_summary)
  :cell(source.rows[try summary].name, column.name)
}
