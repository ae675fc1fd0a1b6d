// Tells a table's last rows from the notes under them.
import unicode
import ./cell
import ./names

// A line's cells have no space round them, so `is_spaced` says whether its second began with one.
pub data Line { cells: List<Text>, is_spaced: Bool }

pub fn Line.of(written: [Text]) -> Line {
  Line {
    cells: written.map(text => "{unicode.trim(text)}"),
    is_spaced: written.get(1)?.starts_with(" ") == true,
  }
}

// This leaves out the empty cells at its end.
pub fn Line.width(self) -> Int {
  (@cells.find_last_where(text => not text.is_empty()) else -1) + 1
}

// Where the rows end, among lines that begin with the headings. A row whose cells have all been
// blanked looks like a note, so it's known by its name. `has_commas` says that commas part the
// cells.
pub fn last_row(lines: [Line], known_rows: [Text], has_commas: Bool) -> Int {
  known = Set.of(known_rows.map(name => name.lower_ascii()))
  plain = lines.find_last_where(line => {
    (line.width() > 1 and not has_note_prefix(line.cells[0]))
      or known.has(line.cells[0].lower_ascii())
  }) else 0

  starred = lines[plain..].find_last_where(line => {
    line.width() <= lines[0].cells.size and line.is_starred_row(lines[plain], has_commas)
  })

  plain + (starred else 0)
}

// Such a line is a note even if it has cells beside it, unless it turns out to be a starred row.
fn has_note_prefix(text: Str) -> Bool {
  ["source:", "sources:", "note:", "notes:", "*"].any(
    start => text.lower_ascii().starts_with(start)
  )
}

fn Line.is_starred_row(self, above: Line, has_commas: Bool) -> Bool {
  @cells[0].starts_with("*")
    and @cells[1..].any(text => is_number(text))
    and not @is_prose(above, has_commas)
}

fn is_number(text: Str) -> Bool {
  [false, true].any(has_decimal_commas => cell.read(text, has_decimal_commas) is :number(_))
}

// Whether it only has a second cell because a comma has cut a note in two, as in "* Provisional,
// 2026" or "*Rate per 100,000".
fn Line.is_prose(self, above: Line, has_commas: Bool) -> Bool {
  (first, second) = (@cells[0], @cells[1])
  is_dated = @width() == 2 and names.is_period(second) and (@is_spaced or first.starts_with("* "))
  if is_dated or (@is_spaced and not above.is_spaced) { return true }

  // "*Ward 3,412" is a row if it comes under "Ward 2".
  stem = before_number(first) else return false
  is_group = second.size >= 3 and second.bytes.skip(0, ascii_set("0123456789")) == 3
  has_commas and is_group and before_number(above.cells[0]) != stem
}

// The other words of a text that ends in a number.
fn before_number(text: Str) -> List<Text>? {
  if not (try text.bytes.last()).is_digit() { return none }
  words = names.words(text)
  words[..words.size - 1].list()
}

// Which of the lines under a revision's rows may be those that it seems to have lost. A blanked row
// may have gained a footnote mark, or have a new name.
pub fn blanked_rows(below: [Line], gone: [Text]) -> List<Line> {
  if below.is_empty() or gone.is_empty() { return [] }
  known = Set.of(gone.flat_map(name => [unmarked(name), unmarked(name.cut_text(", ").0)]))
  below.filter(line => {
    // In a ranked list, the name comes after a number.
    (first, worded) = (line.cells[0], line.cells.first_where(text => names.has_letter(text)))
    has_only_blanks = line.cells.size > 1 and line.width() == 1
    known.has(unmarked(first))
      or known.has(unmarked(worded else first))
      or (has_only_blanks and could_be_a_name(first))
  })
}

// A name's words, without a mark such as "*" or "[c]".
fn unmarked(name: Str) -> List<Text> {
  var plain = "", is_in_brackets = false
  for character in name.chars {
    if character is '[' | '(' { is_in_brackets = true }
    if not is_in_brackets { plain.push_char(character) }
    if character is ']' | ')' { is_in_brackets = false }
  }

  names.words(plain)
}

// A note begins with its mark or its number, or has a label or a verb, and a name doesn't.
fn could_be_a_name(text: Str) -> Bool {
  is_bare_number = text.to_int() is not none
  (is_bare_number or names.has_letter(text.first_chars(1)))
    and not text.has(':')
    and not names.words(text).any(word => word is "is" | "are" | "was" | "were")
}
