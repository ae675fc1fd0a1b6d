// Which of a table's rows a story names, and which of those a sentence does.
import ../links/inputs
import ../links/source { Source }
import ../tables/calendar { Period }
import ../tables/names
import ../tables/table { Table }
import ../words/sentences { Span }
import ./layout { Layout }

// The ordinary rows of either table that the story names somewhere. It takes a while to go through
// a long table, so a sentence is only searched for these.
pub fn rows_in(story: Str, original: Table, revised: read Table?) -> List<Text> {
  // A blank line keeps a headline's last month apart from a year that begins the next line.
  whole = Passage(sentences.paragraphs(story).map(paragraph => paragraph.of(story)).join("\n\n"))
  var found = whole.rows_named(Layout.of(original).rows)
  if revised is some(second) { found += whole.rows_named(Layout.of(second).rows) }
  Set.of(found).keys()
}

// A sentence may name a summary too, such as the total row, though that's never searched as a
// subject or added to a sum.
pub fn with_summaries(rows: [Text], from: Table) -> List<Text> {
  Set.of(rows.list() + from.rows.filter(row => row.is_summary).map(row => row.name)).keys()
}

pub type Passage {
  // This is the text as lower-case words with a space on each side, so that a search finds only
  // whole words.
  pub readonly spaced: Text,
  // These are the months and quarters that it gives, and where they are in `spaced`.
  periods: List<(Span, Period)>,
}

pub fn Passage.new(text: Str) -> Passage {
  var periods = List<(Span, Period)>(), done = 0, end = 0
  for (span, period) in calendar.find(text) {
    start = end + spaced_size(text[done..span.start]) + 1
    end = start + spaced_size(span.of(text)) - 1
    periods.push((Span { start, end }, period))
    done = span.end
  }

  Passage { spaced: spaced(text), periods }
}

fn spaced(text: Str) -> Text { " {names.words(text).join(" ")} " }

fn spaced_size(text: Str) -> Int { names.words(text).sum(word => word.size + 1) }

// Where one part of a row's name is given, in its own words or as a month or a quarter.
fn Passage.places(self, part: Str) -> List<Span> {
  wanted = spaced(part)

  // Without its capital, that's a verb.
  written = if wanted == " may " { [] } else { @occurrences(wanted) }
  if @periods.is_empty() { return written }
  own = calendar.of_row(part) else return written

  // "April 2026, May 2025" doesn't name "2026 MAY", though it has those words.
  others = @periods.filter(((_, period)) => not period.may_mean(own))
  written.filter(span => not others.any(((other, _)) => span.covers(other)))
    + @periods.filter(((_, period)) => period.may_mean(own)).map(((span, _)) => span)
}

fn Passage.occurrences(self, wanted: Str) -> List<Span> {
  var found = List<Span>(), start = 0
  while @spaced.bytes[start..].find_bytes(wanted) is some(offset) {
    start += offset + 1
    found.push(Span { start, end: start + wanted.size - 2 })
  }

  found
}

// Where a row's name last occurs. A name such as "Ash, 2025" needs each of its parts.
fn Passage.find(self, name: Str) -> Int? {
  var last: Int? = none
  for part in name.split_text(", ") {
    last = max(last else 0, try @places(part).map(span => span.start).max())
  }

  last
}

pub fn Passage.rows_named(self, rows: [Text]) -> List<Text> {
  rows.filter(row => @find(row) is not none)
}

// This leaves out a name that's only there inside a longer one, as "Ashby" is in "North Ashby".
pub fn Passage.rows_named_outright(self, rows: [Text]) -> List<Text> {
  named = @rows_named(rows)
  all = Set.of(named.flat_map(row => row.split_text(", ").list().flat_map(part => @places(part))))
    .keys()
  named.filter(row => row.split_text(", ").list().all(part => {
    @places(part).any(own => not all.any(other => other != own and other.covers(own)))
  }))
}

// Whether it names one of the source's own rows. For a total, that's the table's total row.
pub spec fn Passage.names_row_of(self, found: Source, from: Table) -> Bool {
  opaque

  any input in inputs.subjects(found) {
    match input.row {
      some(row) => @find(row) is not none
      none => from.total_row() is some(at)
        and from.rows.get(at) is some(total)
        and @find(total.name) is not none
    }
  }
}

// Whether it names some of these rows, and the source is only about others. A total or an average
// is about them all.
pub fn Passage.names_only_others(self, found: Source, rows: [Text], from: Table) -> Bool {
  named = @rows_named_outright(rows)
  if named.is_empty() or own_rows(found, from).is_empty() { return false }

  // Ashby's share can be "48% of the total", but not if the sentence gives that to Elmton.
  (ordinary, used) = (named.filter(row => not is_summary(row, from)), inputs.all(found))
  not used.any(input => match input.row {
    some(row) =>
      (if ordinary.is_empty() { named } else { ordinary }).any(name => are_one_row(name, row, from))
    none => ordinary.is_empty()
  })
}

// A row that has been renamed goes by both of its names.
fn are_one_row(name: Str, other: Str, from: Table) -> Bool {
  name == other or (from.position(:row, name) is some(at) and from.position(:row, other) == at)
}

// The first letters are enough, so that "filing" counts for "Filings".
pub fn Passage.mentions(self, word: Str) -> Bool {
  word.size > 2 and @spaced.contains(" {word.trim_suffix("s").first_chars(6)}")
}

// That's one row at most, unless it's a month or a quarter that the table has for several years.
pub fn last_named(text: Str, rows: [Text]) -> List<Text> {
  words = Passage(text)
  named = words.rows_named(rows)
  last = named.max_by(row => words.find(row) else 0) else return []
  named.filter(row => {
    row == last or (calendar.of_row(row) is not none and words.find(row) == words.find(last))
  })
}

// The ordinary rows that a source is about. There are none for a total or an average.
pub fn own_rows(found: Source, from: Table) -> List<Text> {
  inputs.subjects(found).filter_map(input => input.row).filter(row => not is_summary(row, from))
}

fn is_summary(row: Str, from: Table) -> Bool {
  from.position(:row, row) is some(at) and from.rows[at].is_summary
}
