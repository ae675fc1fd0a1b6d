// Turns the XML of a workbook's sheet into CSV. A number is taken as it's stored and not as it's
// shown, except that a percentage or a date is written as one.
import csv
import html { Tag }
import time

// A sheet can't have more columns than this.
const max_columns = 16_384

type Format = general | percent | date

// Workbooks may give their tags a prefix, as in <x:row>.
fn is_named(name: Str, wanted: Str) -> Bool { (name.cut(':').1 else name) == wanted }

fn tags(xml: Str, name: Str) -> List<Tag> {
  html.tokens(xml)
    .filter_map(token => if token is :start(tag) and is_named(tag.name, name) { tag } else { none })
}

// The first sheet that isn't hidden. It needn't be sheet1.xml, if the sheets have been reordered.
pub fn first_sheet_path(workbook: Str, relationships: Str) -> Text? {
  sheets = tags(workbook, "sheet")
  id = try (try sheets.first_where(sheet => (sheet.get("state") else "visible") == "visible")).get(
    "r:id"
  )
  links = tags(relationships, "relationship")
  target = try (try links.first_where(link => link.get("id") == id)).get("target")
  if target.strip_prefix("/") is some(path) { path } else { "xl/{target}" }
}

fn shared_strings(xml: Str) -> List<Text> {
  var strings = List<Text>(), is_in_text = false, is_in_phonetic = false
  for token in html.tokens(xml) {
    match token {
      :start(tag) if is_named(tag.name, "si") => strings.push("")
      :start(tag) if is_named(tag.name, "rph") => is_in_phonetic = true
      :end(name) if is_named(name, "rph") => is_in_phonetic = false
      :text(text) if is_in_text and not is_in_phonetic and not strings.is_empty() => {
        strings[strings.size - 1].add(text)
      }
      else => is_in_text = token is :start(tag) and is_named(tag.name, "t")
    }
  }

  strings
}

// The format of each cell style.
fn formats(styles: Str) -> List<Format> {
  codes = Map.of(
    tags(styles, "numfmt"),
    tag => ("{tag.get("numfmtid") else ""}", "{tag.get("formatcode") else ""}"),
  )
  cell_styles = (styles.cut_text("cellXfs").1 else "").cut_text("cellXfs").0
  tags("<list {cell_styles}", "xf").map(tag => {
    id = tag.get("numfmtid") else "0"
    if codes.get(id) is some(code) { return custom_format(code) }
    match id.to_int() else 0 {
      9 | 10 => Format.percent
      14..=17 | 22 => :date
      else => :general
    }
  })
}

// What's in quotes or brackets, or after a backslash, is only decoration.
fn custom_format(code: Str) -> Format {
  var closer: u8? = none, is_escaped = false
  for byte in code.bytes {
    if is_escaped {
      is_escaped = false
    } else if closer is some(awaited) {
      if byte == awaited { closer = none }
    } else {
      match byte {
        '"' => closer = '"'
        '[' => closer = ']'
        '\\' | '_' | '*' => is_escaped = true
        '%' => return :percent
        'y' | 'Y' | 'd' | 'D' => return :date
        else => {}
      }
    }
  }

  :general
}

data Cell { kind: Text = "", format: Format = :general, stored: Text = "" }

pub fn to_csv(sheet: Str, strings_xml: Str, styles: Str) -> Text {
  strings = shared_strings(strings_xml)
  var writer = csv.Writer.for_programs(',', line_ending: :lf)
  rows = read_rows(sheet, formats(styles)).map(row => row.map(cell => cell.text(strings)))
  width =
    rows.map(row => (row.find_last_where(text => not text.is_empty()) else -1) + 1).max() else 0
  for row in rows {
    if row.any(text => not text.is_empty()) {
      writer.write_row(List.filled_by(width, at => row.get(at) else ""))
    }
  }

  writer.take_text()
}

fn read_rows(sheet: Str, styles: [Format]) -> List<List<Cell>> {
  var rows = List<List<Cell>>(), is_in_value = false
  for token in html.tokens(sheet) {
    if token is :start(tag) and is_named(tag.name, "row") { rows.push([]) }
    edit row = rows.last() else continue
    if token is :start(tag) and is_named(tag.name, "c") {
      // A sheet leaves out its empty cells.
      while row.size < column_number(tag.get("r") else "") { row.push(Cell {}) }
      format = styles.get(tag.get("s")?.to_int() else 0) else :general
      row.push(Cell { kind: tag.get("t") else "n", format })
    }

    if token is :text(text) and is_in_value and not row.is_empty() {
      row[row.size - 1].stored.add(text)
    }

    is_in_value = token is :start(tag) and (is_named(tag.name, "v") or is_named(tag.name, "t"))
  }

  rows
}

// "C7" is in column 2.
fn column_number(reference: Str) -> Int {
  var number = 0
  for letter in reference.bytes {
    if letter is 'A'..='Z' {
      number = min(number * 26 + Int(letter - 'A') + 1, max_columns)
    }
  }

  number - 1
}

fn Cell.text(self, strings: [Text]) -> Text {
  if @kind == "s" { return strings.get(@stored.to_int() else -1) else "" }
  if @kind == "b" {
    return if @stored == "1" { "TRUE" } else { "FALSE" }
  }

  number = (if @kind == "n" { @stored.to_float() } else { none }) else return @stored
  match @format {
    :general => digits(number)
    :percent => "{digits(number * 100.0)}%"
    :date => date(number) else @stored
  }
}

// Excel keeps 15 digits, and the rest are noise, as in 0.070000000000000007.
fn digits(number: F64) -> Text {
  leading = (number.abs().log10().floor().to_int() else 0) + 1
  number.to_fixed((15 - leading).clamp(0, 20)).without_trailing_zeros()
}

// A date is stored as a count of days.
fn date(days: F64) -> Text? {
  "{try (try time.Date.of(1899, 12, 30)).plus_days(try days.floor().to_int())}"
}
