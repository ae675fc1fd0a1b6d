// Reads a table from a CSV file, or from cells that were copied out of a spreadsheet.
import csv
import ../numbers/ratio { Ratio }
import ./cell { Content }
import ./footers { Line }
import ./names
import ./pairing
import ./row_names
import ./table { Cell, Column, Rename, Row, Table }

// Two tables have to fit in the browser's storage, beside the story.
pub const max_bytes = 1_000_000

pub type Unreadable =
  | not_text
  | empty
  | too_large
  | malformed(line: Int)
  | long_row(name: Text)
  | no_numbers

pub fn Unreadable.message(self) -> Text {
  match self {
    :not_text => "That can't be read as a CSV or .xlsx file. Copy its cells and paste them."
    :empty => "A table needs a row of headings, and at least one row under it."
    :too_large => "That table is over 1 MB. Cut it down to the rows that the story uses."
    :malformed(line) => "Line {line} has a quotation mark or a line break out of place."
    :long_row(name) => "The row “{name}” has more cells than there are headings. A number with a comma in it needs quotation marks."
    :no_numbers => "No column has numbers in it. The first column should name the rows."
  }
}

// `totals` names the rows that the editor has marked as totals.
pub fn read(text: Str, totals: [Text] = []) -> Table fails Unreadable {
  grid = grid_of(text)
  grid.named_by(grid.keys(), totals)
}

// A revision's rows are named by the same columns as the original's, if it still has them. Its
// numbers are read in the same way too, unless they show that they're written in another.
pub fn read_revision(
  text: Str,
  original: Table,
  totals: [Text] = [],
  renames: [Rename] = [],
) -> Table fails Unreadable {
  claim if succeeds { result.recalls(original) and result.recalls_total(original) }

  lines = read_lines(text, original.names(:row) + renames.map(rename => rename.revised))
  var revised = read_after(original, lines.rows, totals, renames)
  gone = pairing.gone_rows(original, revised).map(at => original.rows[at].name)
  found = footers.blanked_rows(lines.below, gone)
  if not found.is_empty() {
    revised = read_after(original, lines.rows + found, totals, renames)
  }

  revised.recall(original)
  revised.recall_total(original, totals)
  revised
}

fn read_after(original: Table, lines: [Line], totals: [Text], renames: [Rename]) -> Table
    fails Unreadable {
  // A total row is still one under a new name.
  was_total = original.rows.filter(row => row.is_total).map(row => row.name)
  now_total = renames
    .filter(it => it.axis == :row and was_total.any(name => name.equals_no_case_ascii(it.original)))
    .map(it => it.revised)

  grid = Grid.of(lines, original.has_decimal_commas)
  kept = original.key_headings.filter_map(heading => grid.headings.find(heading))
  keys = if kept.size == original.key_headings.size > 0 { kept } else { grid.keys() }
  var revised = grid.named_by(keys, was_total + now_total + totals.list())
  for rename in renames { revised.follow(rename) }
  revised
}

// A table's cells, before any column has been chosen to name the rows. `contents` has what each
// cell of the body holds.
pub data Grid {
  headings: List<Text>,
  body: List<List<Text>>,
  contents: List<List<Content>>,
  has_decimal_commas: Bool,
}

pub fn grid_of(text: Str) -> Grid fails Unreadable { Grid.of(read_lines(text, []).rows, none) }

fn Grid.of(lines: [Line], expects_decimal_commas: Bool?) -> Grid fails Unreadable {
  var body = squared(lines)
  headings = body.remove(0)
  has_decimal_commas =
    cell.uses_decimal_commas(body.flat_map(row => row[1..].list()), expects_decimal_commas)
  contents = body.map(row => row.map(written => cell.read(written, has_decimal_commas)))
  Grid { headings, body, contents, has_decimal_commas }
}

fn Grid.keys(self) -> List<Int> { row_names.choose_keys(@headings, @body, @contents) }

// The table in which the columns at `keys` name the rows.
pub fn Grid.named_by(self, keys: [Int], totals: [Text]) -> Table fails Unreadable {
  var rows = row_names.all(@headings, @body, keys).map(name => {
    is_total = names.is_total(name) or totals.any(marked => marked.equals_no_case_ascii(name))
    Row { name, cells: [], is_summary: is_total or names.is_summary(name), is_total }
  })

  var columns = List<Column>()
  for at, heading in @headings {
    if keys.has(at) { continue }
    name: Text = if heading.is_empty() { "Column {at + 1}" } else { heading }
    columns.push(
      add_column(edit rows, name, @body.map(row => row[at]), @contents.map(row => row[at]))
    )
  }

  if not columns.any(column => column.is_numeric) { fail Unreadable.no_numbers }
  Table(keys.map(at => @headings[at]), columns, rows, @has_decimal_commas)
}

// The first of `rows` has the headings. `below` has the notes under the rows, if they're no wider.
data Lines { rows: List<Line>, below: List<Line> }

// Leaves out a title above the headings.
fn read_lines(text: Str, known_rows: [Text]) -> Lines fails Unreadable {
  if text.size > max_bytes { fail Unreadable.too_large }
  separator = csv.guess_separator(text)
  repaired = csv.repair(text, separator, csv.Leniency { quotes: :allow_bare })
  parsed = csv.rows(repaired, separator) catch e { fail Unreadable.malformed(e.line) }
  filled = parsed.map(row => Line.of(row)).filter(line => line.width() > 0)
  lines = filled[(filled.find_where(line => line.width() > 1) else fail Unreadable.empty)..]
  last = footers.last_row(lines, known_rows, separator == ',')
  if last == 0 { fail Unreadable.empty }
  Lines {
    rows: lines[..last + 1].list(),
    below: lines[last + 1..].filter(line => line.width() <= lines[0].cells.size),
  }
}

// Returns rows of equal length.
fn squared(lines: [Line]) -> List<List<Text>> fails Unreadable {
  columns = lines[0].cells.size
  lines.map(line => {
    if line.width() > columns { fail Unreadable.long_row(line.cells[0]) }
    List.filled_by(columns, at => line.cells.get(at) else "")
  })
}

// Gives each row its cell of this column, and returns the column.
fn add_column(edit rows: [Row], name: Str, texts: [Text], contents: [Content]) -> Column {
  figures = contents.filter_map(content => if content is :number(written) { written } else { none })
  places = figures.map(written => written.places).max() else 0
  heading_scale = names.scale(name)
  for at, content in contents {
    entry: table.Entry = match content {
      :number(written) => {
        scale = if written.scale > 0 { written.scale } else { heading_scale }
        :number(Ratio.decimal(written.digits, places, shift: scale + places - written.places))
      }
      :blank => :blank
      :words => :words
    }

    rows[at].cells.push(Cell { text: texts[at], entry })
  }

  is_percent = names.says_percent(name) or figures.any(written => written.unit == :percent)
  Column {
    name,
    is_numeric: not figures.is_empty()
      and figures.size >= contents.count(content => content is :words),
    is_percent,
    can_add: not is_percent and not names.says_rate(name) and not has_rate_for_total(rows),
    currency: names.currency(name) else figures.first()?.currency else "",
  }
}

// In the column that was added last, a total that's less than one of its parts has to be a rate.
fn has_rate_for_total(rows: [Row]) -> Bool {
  total = rows.last_where(row => row.is_total)?.cells.last()?.number() else return false
  parts = rows.filter_map(row => row.cells.last()?.number())
  parts.all(part => part.sign() >= 0) and parts.any(part => part.compare(total) > 0)
}
