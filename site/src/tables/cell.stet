// What one cell of a spreadsheet holds.
import unicode
import ../words/figure { Figure }

pub type Content = number(Figure) | blank | words

const blanks: List<Text> = [
  "", "-", "–", "—", "..", "...", "n/a", "na", "n.a.", "null", "none", "*",
]

const footnote_marks: List<Text> = ["*", "†", "‡", "(p)", "(r)", "[p]", "[r]"]

pub fn read(text: Str, has_decimal_commas: Bool) -> Content {
  var bare = unicode.trim(text)
  if blanks.has(bare.lower_ascii()) { return :blank }
  for mark in footnote_marks {
    while bare.strip_suffix(mark) is some(shorter) { bare = shorter.trim_end() }
  }

  // With the marks swapped, a point that's out of place spoils its cell, as a comma does in
  // English.
  var plain: Text = if has_decimal_commas {
    bare.split('.').list().map(part => part.replace(",", ".")).join(",")
  } else {
    bare
  }

  for space in [" ", "\u{a0}", "\u{202f}"] {
    if plain.contains(space) { plain = without_group_spaces(plain, space) }
  }

  // Accountants put a loss in parentheses.
  if plain.strip_prefix("(")?.strip_suffix(")") is some(loss) { plain = "-{loss}" }
  written = figure.parse(plain) else return :words
  if written.is_spelled { :words } else { :number(written) }
}

// Turns "1 204" into "1204" and "$ 12" into "$12", but leaves "4 million" as it is.
fn without_group_spaces(text: Str, space: Str) -> Text {
  var joined = ""
  for index, part in text.split_text(space) {
    starts_group = part.bytes.skip(0, ascii_set("0123456789")) == 3 or joined is "$" | "£" | "€"
    if index > 0 and not starts_group { joined.add(" ") }
    joined.add(part)
  }

  joined
}

// One cell with a typo, such as "12,04", mustn't change how all the others are read. So the cells
// vote, and it takes a lead of two to overrule what's expected.
pub fn uses_decimal_commas(texts: [Text], expected: Bool?) -> Bool {
  lead = texts.count(text => has_decimal_comma(text)) - texts.count(text => looks_english(text))
  if lead.abs() < 2 and expected is some(usual) { usual } else { lead > 0 }
}

fn looks_english(text: Str) -> Bool {
  written = figure.parse(text) else return false
  written.has_commas or written.places is not 0 | 3 or text.starts_with("0.")
}

// Whether the cell could only be a number with a decimal comma, such as "4,5" or "1.204,50".
fn has_decimal_comma(text: Str) -> Bool {
  (whole, some(part)) = text.trim().trim_suffix("%").trim_end().cut_last(',') else return false
  is_number = whole.replace(".", "").to_int() is not none and part.parse_digits(10) is not none
  is_number and (part.size != 3 or whole.has('.') or whole == "0")
}

fn shown(text: Str, has_decimal_commas: Bool = false) -> Text {
  match read(text, has_decimal_commas) {
    :number(written) => written.text()
    :blank => "blank"
    :words => "words"
  }
}

expect [" 1,204 ", "1 204", "(35)", "$ 12", "12.5%*", "4 million"].map(text => shown(text))
  == ["1,204", "1204", "-35", "$12", "12.5%", "4 million"]

expect ["N/A", "12O4", "two", "3 4", "<5"].map(text => shown(text))
  == ["blank", "words", "words", "words", "words"]

expect shown("1.204,5", has_decimal_commas: true) == "1,204.5"

expect has_decimal_comma("4,5")
  and not has_decimal_comma("4,500")
  and not has_decimal_comma("Ng, A")
