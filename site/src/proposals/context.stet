// The words round a claim, and how well they support a source. That orders the proposals and says
// which have to wait for the editor, but never keeps one from being proposed.
import ../links/inputs { Input }
import ../links/source { Source }
import ../tables/names
import ../tables/table { Table }
import ../words/sentences { Span }
import ./layout { Layout }
import ./naming { Passage, last_named, own_rows }
import ./years { Years }

pub type Context {
  pub readonly sentence: Passage,
  // These are the rows that the sentence names, or if it names none, that its paragraph last did.
  pub readonly subjects: List<Text>,
  // These are just the rows that the sentence itself names.
  pub readonly named: List<Text>,
  pub readonly in_paragraph: List<Text>,
  // These are the rows that are named last before the claim, within its sentence.
  pub readonly nearest: List<Text>,
  pub readonly is_subject_implied: Bool,
}

// `rows` need only have those that the story names somewhere.
pub fn Context.new(
  text: Str,
  claim_span: Span,
  sentence: Span,
  paragraph: Span,
  rows: [Text],
) -> Context {
  claim identical(result.sentence, Passage(sentence.of(text)))

  in_paragraph = Passage(paragraph.of(text)).rows_named(rows)
  words = Passage(sentence.of(text))
  named = words.rows_named(in_paragraph)
  earlier = last_named(text[paragraph.start..sentence.start], in_paragraph)
  Context {
    sentence: words,
    subjects: if named.is_empty() { earlier } else { named },
    named: words.rows_named_outright(named),
    in_paragraph,
    nearest: last_named(text[sentence.start..claim_span.start], in_paragraph),
    is_subject_implied: named.is_empty(),
  }
}

// Whether the story says what a figure's source is about. A match that isn't anchored may be
// chance.
pub fn Context.anchors(self, found: Source, from: Table, shape: Layout) -> Bool {
  if found is :row_count | :move_count(_) {
    return from.key_headings.any(
      heading => names.words(heading).any(word => @sentence.mentions(word))
    )
  }

  rows = own_rows(found, from)
  if rows.any(row => @subjects.has(row)) { return true }
  is_latest = shape.are_rows_periods and rows.any(row => shape.rows.last() == row)
  (rows.is_empty() or is_latest) and not (found is :amount(:average(_)) and not @says_average())
}

fn Context.says_average(self) -> Bool {
  ["average", "mean", "typical"].any(word => @sentence.mentions(word))
}

// The row matters most, then the column, and then how simple and how recent the source is.
pub fn Context.score(self, found: Source, from: Table, shape: Layout) -> Int {
  rows = own_rows(found, from)
  for_row = if not @anchors(found, from, shape) {
    if rows.any(row => @in_paragraph.has(row)) { 8 } else { 0 }
  } else if rows.is_empty() {
    if @nearest.is_empty() { 24 } else { 12 }
  } else {
    if rows.any(row => @nearest.has(row)) { 28 } else if @is_subject_implied { 26 } else { 20 }
  }

  columns = inputs.subjects(found).map(input => input.column)
  mentioned = columns.map(column => names.words(column).count(word => @sentence.mentions(word)))
  is_recent = columns.first() is some(column) and not shape.is_past(column)
  for_row
    + 3 * min(2, mentioned.max() else 0)
    + (if is_recent { 2 } else { 0 })
    + (if found is :amount(_) { 1 } else { 0 })
}

// What a sentence itself says that it's about. Some row is highest in every column, and most
// numbers rise or fall, so a rank or a direction has nothing else to show which source is meant.
pub type Focus {
  // These include summaries.
  rows: List<Text>,
  years: Years,
}

pub fn Context.focus(self, from: Table) -> Focus {
  claim every found: Source {
    not result.takes_in(found, from) or @sentence.names_row_of(found, from)
  }

  Focus {
    rows: @sentence.rows_named_outright(naming.with_summaries(@named, from)),
    years: Years.in_sentence(@sentence.spaced).among(years.in_headings(from)),
  }
}

// Whether the sentence names a row of the source, and doesn't put it in another year.
pub fn Focus.takes_in(self, found: Source, from: Table) -> Bool {
  @has_row_of(found, from) and not @years.rule_out(found)
}

// Whether one of these is about the whole table, and the sentence doesn't name its row.
pub fn Focus.passes_over_total(self, candidates: [Source], from: Table) -> Bool {
  candidates.any(found => own_rows(found, from).is_empty() and not @has_row_of(found, from))
}

fn Focus.has_row_of(self, found: Source, from: Table) -> Bool {
  total = from.total_row().map(at => from.rows[at].name)
  inputs.subjects(found).any(cell => (cell.row else total) is some(row) and @rows.has(row))
}
