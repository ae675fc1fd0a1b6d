// The words round a claim, and how well they support a source. That orders the proposals and says
// which have to wait for the editor, but never keeps one from being proposed.
import ../links/inputs { Input }
import ../links/source { Source }
import ../tables/calendar { Period }
import ../tables/names
import ../tables/table { Table }
import ../words/sentences { Span }
import ./layout { Layout }

pub type Passage {
  // This is the text as lower-case words with a space on each side, so that a search finds only
  // whole words.
  spaced: Text,
  // These are the months and quarters that it gives, and where they are in `spaced`.
  periods: List<(Span, Period)>,
}

pub fn Passage.new(text: Str) -> Passage {
  var periods = List<(Span, Period)>(), done = 0, end = 0
  for (span, period) in calendar.find(text) {
    start = end + spaced_size(text[done..span.start]) + 1
    end = start + spaced_size(span.of(text)) - 1
    periods.push((Span { start, end }, period))
    done = span.end
  }

  Passage { spaced: spaced(text), periods }
}

fn spaced(text: Str) -> Text { " {names.words(text).join(" ")} " }

fn spaced_size(text: Str) -> Int { names.words(text).sum(word => word.size + 1) }

// Where one part of a row's name is given, in its own words or as a month or a quarter.
fn Passage.places(self, part: Str) -> List<Span> {
  wanted = spaced(part)

  // Without its capital, that's a verb.
  written = if wanted == " may " { [] } else { @occurrences(wanted) }
  if @periods.is_empty() { return written }
  own = calendar.of_row(part) else return written

  // "April 2026, May 2025" doesn't name "2026 MAY", though it has those words.
  others = @periods.filter(((_, period)) => not period.may_mean(own))
  written.filter(span => not others.any(((other, _)) => span.covers(other)))
    + @periods.filter(((_, period)) => period.may_mean(own)).map(((span, _)) => span)
}

fn Passage.occurrences(self, wanted: Str) -> List<Span> {
  var found = List<Span>(), start = 0
  while @spaced.bytes[start..].find_bytes(wanted) is some(offset) {
    start += offset + 1
    found.push(Span { start, end: start + wanted.size - 2 })
  }

  found
}

// Where a row's name last occurs. A name such as "Ash, 2025" needs each of its parts.
fn Passage.find(self, name: Str) -> Int? {
  var last: Int? = none
  for part in name.split_text(", ") {
    last = max(last else 0, try @places(part).map(span => span.start).max())
  }

  last
}

pub fn Passage.rows_named(self, rows: [Text]) -> List<Text> {
  rows.filter(row => @find(row) is not none)
}

// This leaves out a name that's only there inside a longer one, as "Ashby" is in "North Ashby".
pub fn Passage.rows_named_outright(self, rows: [Text]) -> List<Text> {
  named = @rows_named(rows)
  all = Set.of(named.flat_map(row => row.split_text(", ").list().flat_map(part => @places(part))))
    .keys()
  named.filter(row => row.split_text(", ").list().all(part => {
    @places(part).any(own => not all.any(other => other != own and other.covers(own)))
  }))
}

// Whether it names one of the source's own rows. For a total, that's the table's total row.
pub spec fn Passage.names_row_of(self, found: Source, from: Table) -> Bool {
  opaque

  any input in inputs.subjects(found) {
    match input.row {
      some(row) => @find(row) is not none
      none => from.total_row() is some(at)
        and from.rows.get(at) is some(total)
        and @find(total.name) is not none
    }
  }
}

// Whether it names some of these rows, and the source is only about others. A total or an average
// is about them all.
pub fn Passage.names_only_others(self, found: Source, rows: [Text], from: Table) -> Bool {
  named = @rows_named_outright(rows)
  if named.is_empty() or own_rows(found, from).is_empty() { return false }

  // Ashby's share can be "48% of the total", but not if the sentence gives that to Elmton.
  (ordinary, used) = (named.filter(row => not is_summary(row, from)), inputs.all(found))
  not used.any(input => match input.row {
    some(row) =>
      (if ordinary.is_empty() { named } else { ordinary }).any(name => are_one_row(name, row, from))
    none => ordinary.is_empty()
  })
}

// A row that has been renamed goes by both of its names.
fn are_one_row(name: Str, other: Str, from: Table) -> Bool {
  name == other or (from.position(:row, name) is some(at) and from.position(:row, other) == at)
}

// The first letters are enough, so that "filing" counts for "Filings".
pub fn Passage.mentions(self, word: Str) -> Bool {
  word.size > 2 and @spaced.contains(" {word.trim_suffix("s").first_chars(6)}")
}

pub type Context {
  pub readonly sentence: Passage,
  // These are the rows that the sentence names, or if it names none, that its paragraph last did.
  pub readonly subjects: List<Text>,
  // These are just the rows that the sentence itself names.
  pub readonly named: List<Text>,
  pub readonly in_paragraph: List<Text>,
  // These are the rows that are named last before the claim, within its sentence.
  pub readonly nearest: List<Text>,
  pub readonly is_subject_implied: Bool,
}

// `rows` need only have those that the story names somewhere.
pub fn Context.new(
  text: Str,
  claim_span: Span,
  sentence: Span,
  paragraph: Span,
  rows: [Text],
) -> Context {
  claim identical(result.sentence, Passage(sentence.of(text)))

  in_paragraph = Passage(paragraph.of(text)).rows_named(rows)
  words = Passage(sentence.of(text))
  named = words.rows_named(in_paragraph)
  earlier = last_named(text[paragraph.start..sentence.start], in_paragraph)
  Context {
    sentence: words,
    subjects: if named.is_empty() { earlier } else { named },
    named: words.rows_named_outright(named),
    in_paragraph,
    nearest: last_named(text[sentence.start..claim_span.start], in_paragraph),
    is_subject_implied: named.is_empty(),
  }
}

// That's one row at most, unless it's a month or a quarter that the table has for several years.
fn last_named(text: Str, rows: [Text]) -> List<Text> {
  words = Passage(text)
  named = words.rows_named(rows)
  last = named.max_by(row => words.find(row) else 0) else return []
  named.filter(row => {
    row == last or (calendar.of_row(row) is not none and words.find(row) == words.find(last))
  })
}

// Whether the story says what a figure's source is about. A match that isn't anchored may be
// chance.
pub fn Context.anchors(self, found: Source, from: Table, shape: Layout) -> Bool {
  if found is :row_count | :move_count(_) {
    return from.key_headings.any(
      heading => names.words(heading).any(word => @sentence.mentions(word))
    )
  }

  rows = own_rows(found, from)
  if rows.any(row => @subjects.has(row)) { return true }
  is_latest = shape.are_rows_periods and rows.any(row => shape.rows.last() == row)
  (rows.is_empty() or is_latest) and not (found is :amount(:average(_)) and not @says_average())
}

fn Context.says_average(self) -> Bool {
  ["average", "mean", "typical"].any(word => @sentence.mentions(word))
}

fn own_rows(found: Source, from: Table) -> List<Text> {
  inputs.subjects(found).filter_map(input => input.row).filter(row => not is_summary(row, from))
}

fn is_summary(row: Str, from: Table) -> Bool {
  from.position(:row, row) is some(at) and from.rows[at].is_summary
}

// The row matters most, then the column, and then how simple and how recent the source is.
pub fn Context.score(self, found: Source, from: Table, shape: Layout) -> Int {
  rows = own_rows(found, from)
  for_row = if not @anchors(found, from, shape) {
    if rows.any(row => @in_paragraph.has(row)) { 8 } else { 0 }
  } else if rows.is_empty() {
    if @nearest.is_empty() { 24 } else { 12 }
  } else {
    if rows.any(row => @nearest.has(row)) { 28 } else if @is_subject_implied { 26 } else { 20 }
  }

  columns = inputs.subjects(found).map(input => input.column)
  mentioned = columns.map(column => names.words(column).count(word => @sentence.mentions(word)))
  is_recent = columns.first() is some(column) and not shape.is_past(column)
  for_row
    + 3 * min(2, mentioned.max() else 0)
    + (if is_recent { 2 } else { 0 })
    + (if found is :amount(_) { 1 } else { 0 })
}

// What a sentence itself says that it's about. Some row is highest in every column, and most
// numbers rise or fall, so a rank or a direction has nothing else to show which source is meant.
pub type Focus {
  // These include summaries.
  rows: List<Text>,
  // These are just the years that are in some heading too.
  years: List<Int>,
}

pub fn Context.focus(self, from: Table) -> Focus {
  claim every found: Source {
    not result.takes_in(found, from) or @sentence.names_row_of(found, from)
  }

  summaries = from.rows.filter(row => row.is_summary).map(row => row.name)
  in_headings = heading_years(from)
  Focus {
    rows: @sentence.rows_named_outright(@named + summaries),
    years: names.years_in(@sentence.spaced).filter(year => in_headings.has(year)),
  }
}

pub fn heading_years(from: Table) -> List<Int> {
  names.years_in((from.key_headings + from.names(:column)).join(" "))
}

// Whether these cells' headings have years, and none is one of those that were given, if any were.
pub fn are_in_other_years(cells: [Input], given: [Int]) -> Bool {
  years = cells.flat_map(cell => names.years_in(cell.column))
  not given.is_empty() and not years.is_empty() and not years.any(year => given.has(year))
}

// Whether the sentence names a row of the source, and doesn't put it in another year.
pub fn Focus.takes_in(self, found: Source, from: Table) -> Bool {
  @has_row_of(found, from) and not are_in_other_years(inputs.subjects(found), @years)
}

// Whether one of these is about the whole table, and the sentence doesn't name its row.
pub fn Focus.passes_over_total(self, candidates: [Source], from: Table) -> Bool {
  candidates.any(found => own_rows(found, from).is_empty() and not @has_row_of(found, from))
}

fn Focus.has_row_of(self, found: Source, from: Table) -> Bool {
  total = from.total_row().map(at => from.rows[at].name)
  inputs.subjects(found).any(cell => (cell.row else total) is some(row) and @rows.has(row))
}
