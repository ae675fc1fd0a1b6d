// The words round a claim, and how well they support a source. That orders the proposals, and
// never rules one out.
import ../links/inputs
import ../links/source { Source }
import ../tables/names
import ../tables/table { Table }
import ../words/sentences { Span }
import ./layout { Layout }

// Text as lower-case words with a space on each side, so that a search finds only whole words.
pub type Passage { spaced: Text }

pub fn Passage.new(text: Str) -> Passage { Passage { spaced: " {names.words(text).join(" ")} " } }

// Where a row's name last occurs. A name such as "Ash, 2025" needs each of its parts.
fn Passage.find(self, name: Str) -> Int? {
  var last: Int? = none
  for part in name.split_text(", ") {
    (before, some(_)) = @spaced.cut_last_text(Passage(part).spaced) else return none
    last = max(last else 0, before.size)
  }

  last
}

pub fn Passage.rows_named(self, rows: [Text]) -> List<Text> {
  rows.filter(row => @find(row) is not none)
}

// This leaves out a name that's only there inside a longer one, as "Ashby" is in "North Ashby".
pub fn Passage.rows_named_outright(self, rows: [Text]) -> List<Text> {
  named = @rows_named(rows)
  all_parts = named.flat_map(row => spaced_parts(row))
  named.filter(row => spaced_parts(row).all(own => {
    var rest = copy @spaced
    for longer in all_parts.filter(other => other != own and other.contains(own)) {
      while rest.contains(longer) { rest = rest.replace(longer, " / ") }
    }

    rest.contains(own)
  }))
}

fn spaced_parts(name: Str) -> List<Text> {
  name.split_text(", ").list().map(part => Passage(part).spaced)
}

// The first letters are enough, so that "filing" counts for "Filings".
pub fn Passage.mentions(self, word: Str) -> Bool {
  word.size > 2 and @spaced.contains(" {word.trim_suffix("s").first_chars(6)}")
}

pub type Context {
  pub readonly sentence: Passage,
  // These are the rows that the sentence names, or if it names none, that its paragraph last did.
  pub readonly subjects: List<Text>,
  // These are just the rows that the sentence itself names.
  pub readonly named: List<Text>,
  pub readonly in_paragraph: List<Text>,
  // This is the row that's named last before the claim, within its sentence.
  pub readonly nearest: Text?,
  pub readonly is_subject_implied: Bool,
}

// `rows` need only have those that the story names somewhere.
pub fn Context.new(
  text: Str,
  claim_span: Span,
  sentence: Span,
  paragraph: Span,
  rows: [Text],
) -> Context {
  in_paragraph = Passage(paragraph.of(text)).rows_named(rows)
  words = Passage(sentence.of(text))
  named = words.rows_named(in_paragraph)
  earlier = last_named(text[paragraph.start..sentence.start], in_paragraph)
  Context {
    sentence: words,
    subjects: if named.is_empty() and earlier is some(row) { [row] } else { named },
    named: words.rows_named_outright(named),
    in_paragraph,
    nearest: last_named(text[sentence.start..claim_span.start], in_paragraph),
    is_subject_implied: named.is_empty(),
  }
}

fn last_named(text: Str, rows: [Text]) -> Text? {
  words = Passage(text)
  words.rows_named(rows).max_by(row => words.find(row) else 0)
}

// Whether the story says what the source is about. A match that isn't anchored may be chance.
pub fn Context.anchors(self, found: Source, from: Table, shape: Layout) -> Bool {
  if found is :row_count | :move_count(_) {
    return from.key_headings.any(
      heading => names.words(heading).any(word => @sentence.mentions(word))
    )
  }

  rows = own_rows(found, from)
  if rows.any(row => @subjects.has(row)) { return true }
  is_latest = shape.are_rows_periods and rows.any(row => shape.rows.last() == row)
  (rows.is_empty() or is_latest) and not (found is :amount(:average(_)) and not @says_average())
}

fn Context.says_average(self) -> Bool {
  ["average", "mean", "typical"].any(word => @sentence.mentions(word))
}

fn own_rows(found: Source, from: Table) -> List<Text> {
  inputs.subjects(found)
    .filter_map(input => input.row)
    .filter(row => from.position(:row, row) is not some(at) or not from.rows[at].is_summary)
}

// The row matters most, then the column, and then how simple and how recent the source is.
pub fn Context.score(self, found: Source, from: Table, shape: Layout) -> Int {
  rows = own_rows(found, from)
  for_row = if not @anchors(found, from, shape) {
    if rows.any(row => @in_paragraph.has(row)) { 8 } else { 0 }
  } else if rows.is_empty() {
    if @nearest is none { 24 } else { 12 }
  } else {
    if rows.any(row => @nearest == row) { 28 } else if @is_subject_implied { 26 } else { 20 }
  }

  columns = inputs.subjects(found).map(input => input.column)
  mentioned = columns.map(column => names.words(column).count(word => @sentence.mentions(word)))
  is_recent = columns.first() is some(column) and not shape.is_past(column)
  for_row
    + 3 * min(2, mentioned.max() else 0)
    + (if is_recent { 2 } else { 0 })
    + (if found is :amount(_) { 1 } else { 0 })
}
