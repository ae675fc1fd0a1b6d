// Finds every source that a claim's words are true of.
import ../links/inputs
import ../links/rounding { most_zeros, usual_zeros }
import ../links/source { Measure, Move, Source, Term }
import ../links/verdict { Link }
import ../tables/names
import ../tables/table { Table }
import ../words/quantity { Quantity }
import ../words/rank { End, Rank }
import ../words/trend { Direction }
import ../words/wording { Wording }
import ./catalog { Entry }
import ./context { Context }
import ./layout { Layout }
import ./naming { Passage }

// In a table that's over both of these, calculations are only tried on the rows that the story
// names, since trying them all would hold up the page.
const max_rows_tried = 100
const max_numbers_tried = 10_000

// The same goes for a wide one, where each row has a share for nearly every pair of columns.
const max_shares_tried = 50_000

// Half of this is more than any score, so a source that gains or loses that much comes before or
// after the rest.
const tier = 100

pub data Proposal {
  link: Link,
  is_anchored: Bool,
  score: Int,
  // The search passed over some of the table, so there may be sources that it didn't find.
  may_have_rivals: Bool = false,
}

pub type Search {
  from: Table,
  shape: Layout,
  entries: List<Entry>,
  // These are the shape's, which take a while to find in a wide table.
  parts_and_wholes: List<(Text, Text)>,
  is_partial: Bool,
}

pub fn Search.new(from: Table, named: [Text]) -> Search {
  // Every row's calculations are listed, unless it's marked as partial.
  claim result.from == from and result.shape == Layout.of(from)
  claim result.is_partial
    or identical(result.entries, catalog.catalog(from, result.shape, result.shape.rows))

  shape = Layout.of(from)
  latest = if shape.are_rows_periods { shape.rows.last_items(1).list() } else { [] }
  is_long = shape.rows.size > max_rows_tried
    and shape.columns.sum(column => column.count) > max_numbers_tried
  parts_and_wholes = shape.parts_and_wholes()
  is_large = is_long or shape.rows.size * parts_and_wholes.size > max_shares_tried
  is_partial = is_large or repeats_a_name(from)
  rows = if is_large { Set.of(named.list() + latest).keys() } else { copy shape.rows }
  Search { from, entries: catalog.catalog(from, shape, rows), shape, parts_and_wholes, is_partial }
}

// A link can't tell two rows or two columns of one name apart, so their cells aren't searched.
fn repeats_a_name(from: Table) -> Bool {
  from.rows.any(row => has_number(row) and from.position(:row, row.name) is none)
    or from.columns.any(
      column => column.has_numbers() and from.position(:column, column.name) is none
    )
}

fn has_number(row: table.Row) -> Bool { row.cells.any(cell => cell.entry is :number(_)) }

// A rank or a verb is only ever looked for in the rows that it's about.
pub fn Search.may_miss(self, said: Wording) -> Bool {
  claim if @is_partial and said is :quantity(_) { result }

  @is_partial and said is :quantity(_)
}

// Whether each of these candidates that the words are true of has been proposed.
spec fn Search.covers(
  self,
  found: [Proposal],
  candidates: [Source],
  said: Wording,
  zeros: Size,
) -> Bool {
  every wanted in candidates {
    @link_to(wanted, said, zeros) is none
      or any proposal in found { proposal.link.source == wanted }
  }
}

spec fn Search.all_hold(self, found: [Proposal], said: Wording) -> Bool {
  every proposal in found { verdict.judge_in(@from, said, proposal.link) is :holds }
}

spec fn are_distinct(found: [Proposal]) -> Bool {
  every later in 0..found.size {
    every earlier in 0..later { found[earlier].link.source != found[later].link.source }
  }
}

// A rank, or a direction with no figure, is only anchored to a row that its own sentence names.
pub spec fn Search.is_fairly_anchored(
  self,
  it: Proposal,
  said: Wording,
  sentence: Passage,
) -> Bool {
  not it.is_anchored or said is :quantity(_) or sentence.names_row_of(it.link.source, @from)
}

// The likeliest comes first. A round figure is tried at every rounding that it may have, since an
// exact match doesn't show that the story didn't mean another.
pub fn Search.propose(self, said: Wording, around: Context) -> List<Proposal> {
  // No candidate is left out because another has matched.
  claim every zeros in usual_zeros(said)..=max(usual_zeros(said), most_zeros(said)) {
    @covers(result, @candidates(said, around, zeros), said, zeros)
  }

  claim @all_hold(result, said) and are_distinct(result)
  claim every it in result { @is_fairly_anchored(it, said, around.sentence) }

  fewest = usual_zeros(said)
  focus = if said is :quantity(_) { none } else { some(around.focus(@from)) }
  var found = List<Proposal>(), seen = Set<Source>()
  for zeros in fewest..max(fewest, most_zeros(said)) + 1 {
    invariant @all_hold(found, said) and are_distinct(found)
    invariant every it in found { @is_fairly_anchored(it, said, around.sentence) }
    invariant every it: Source {
      seen.has(it) == any proposal in found { proposal.link.source == it }
    }

    invariant every done in fewest..zeros {
      @covers(found, @candidates(said, around, done), said, done)
    }

    spec before = found

    // Once a figure has matched something that the story names, what's only rounder comes last.
    handicap = if found.any(proposal => proposal.is_anchored) { tier } else { 0 }
    candidates = @candidates(said, around, zeros)
    has_unnamed_total = focus?.passes_over_total(candidates, @from) else false
    for at, candidate in candidates {
      invariant @all_hold(found, said) and are_distinct(found) and before.is_prefix_of(found)
      invariant every it in found { @is_fairly_anchored(it, said, around.sentence) }
      invariant every it: Source {
        seen.has(it) == any proposal in found { proposal.link.source == it }
      }

      invariant @covers(found, candidates[..at], said, zeros)

      if seen.has(candidate) { continue }
      link = @link_to(candidate, said, zeros) else continue
      seen.add(candidate)
      score = around.score(candidate, @from, @shape)
        + (if said is :trend(_) { precedence(candidate, around, has_unnamed_total) } else { 0 })
        - (if link.is_reversed { 2 } else { 0 })
      is_anchored = focus?.takes_in(candidate, @from) else around.anchors(candidate, @from, @shape)
      found.push(Proposal { link, is_anchored, score: score - handicap })
    }
  }

  found.sorted_by(proposal => -proposal.score)
}

// A direction is likeliest to be between two rows that its sentence names, and least likely to be
// about rows added together. One row that it names is likelier than a total that it doesn't.
fn precedence(found: Source, around: Context, has_unnamed_total: Bool) -> Int {
  is_named = inputs.subjects(found).any(input => input.row is some(row) and around.named.has(row))
  match found {
    :change(:cell(one, _), :cell(other, _))
      if one != other and around.named.has(one) and around.named.has(other) => tier
    :change(:sum(_, _), _) => -tier
    else => if is_named and has_unnamed_total { tier / 2 } else { 0 }
  }
}

// The sources that are worth judging.
fn Search.candidates(self, said: Wording, around: Context, rounded_zeros: Size) -> List<Source> {
  match said {
    :quantity(amount) =>
      @near(amount, rounded_zeros) + @comparisons(amount, around) + @sums(amount, around)
    :rank(place) => @ranks(place, around)
    // The editor picks the two numbers herself.
    :trend(verb) if verb.role == :comparison => []
    :trend(verb) => @trends(around).filter(found => can_go(found, verb.direction))
  }
}

// The link by which the words hold for this source, if there is one.
fn Search.link_to(self, found: Source, said: Wording, rounded_zeros: Size) -> Link? {
  spec plain = Link { source: found, rounded_zeros }
  claim if result is some(link) {
    link.source == found and verdict.judge_in(@from, said, link) is :holds
  } else {
    verdict.judge_in(@from, said, plain) is not :holds
      and not (can_reverse(said, found)
        and verdict.judge_in(@from, said, Link { ..plain, is_reversed: true }) is :holds)
  }

  ways = if can_reverse(said, found) { [false, true].list() } else { [false].list() }
  ways
    .map(is_reversed => Link { source: found, is_reversed, rounded_zeros })
    .first_where(link => verdict.judge_in(@from, said, link) is :holds)
}

// A bare "12%" may be a fall, and "cut 40" may be a 40 in a column of cuts.
pub fn can_reverse(said: Wording, found: Source) -> Bool {
  :quantity(amount) = said else return false
  if amount.unit() == :times
      or (amount.amount is :figure(written) and not written.sign.is_empty()) {
    return false
  }

  match amount.direction() {
    none => is_change(found)
    some(:down) => is_stated_fall(found)
    some(:up) => false
  }
}

pub fn is_change(found: Source) -> Bool {
  // A count of the rows in a column of changes isn't itself a change.
  if found is :threshold_count(_) { return false }
  found is :change(_, _) or inputs.subjects(found).any(input => names.says_change(input.column))
}

fn is_stated_fall(found: Source) -> Bool {
  found is :amount(_) and inputs.subjects(found).any(input => names.says_fall(input.column))
}

// Nothing in a column of falls is a rise.
pub fn can_go(found: Source, direction: Direction) -> Bool {
  is_change(found) and not (direction == :up and is_stated_fall(found))
}

// The catalog's sources that are within a step of the figure, on either side of zero.
fn Search.near(self, amount: Quantity, rounded_zeros: Size) -> List<Source> {
  reading = amount.reading(rounded_zeros)
  step = reading.step.approximate()
  size = F64(reading.count).abs() * step
  reach = step * 1.001 + size * 1e-12
  is_money = amount.amount is :figure(written) and not written.currency.is_empty()
  unit = amount.unit()
  @entries
    .filter(entry => entry.unit == unit and (entry.size.abs() - size).abs() <= reach)
    .map(entry => entry.source)
    .filter(found => amount.direction() is not some(direction) or can_go(found, direction))
    .filter(found => not (is_money and found is :row_count | :move_count(_)))
}

// One row against another that's named nearby, or against the whole, as in "twice Elm's rate".
fn Search.comparisons(self, amount: Quantity, around: Context) -> List<Source> {
  compares =
    amount.unit() == :times or (amount.movement is some(:after(word)) and word.role == :comparison)
  if not compares { return [] }
  @shape.columns.flat_map(column => {
    var others = around.in_paragraph.map(row => Term.cell(row, column.name))
    others.push(
      if column.can_add {
        :average(column.name)
      } else {
        layout.overall(@from, column) else :average(column.name)
      }
    )
    around.subjects.flat_map(row => {
      own = Term.cell(row, column.name)
      others.filter(other => other != own).map(other => Source.change(other, own))
    })
  })
}

// The rows that the sentence names, added up.
fn Search.sums(self, amount: Quantity, around: Context) -> List<Source> {
  rows = @rows_to_add(around) else return []
  found: List<Source> = match amount.unit() {
    :plain => catalog.sums_of(rows, @shape) + catalog.changes_of(rows, @shape)
    :percent =>
      catalog.shares_of(rows, @shape, @parts_and_wholes) + catalog.changes_of(rows, @shape)
    :times => catalog.changes_of(rows, @shape)
    :points => []
  }

  found.filter(sum => amount.direction() is not some(direction) or can_go(sum, direction))
}

// It's none for one row, which is a cell, and for all of them, which are the total.
fn Search.rows_to_add(self, around: Context) -> List<Text>? {
  var rows = List<Text>(), seen = Set<Int>()
  for name in around.named {
    if not @from.has(:row, name) { continue }

    // A revision may give a row a second name, and the sentence may have both.
    at = try @from.position(:row, name)
    if @from.rows[at].is_summary or seen.has(at) { continue }
    seen.add(at)
    rows.push(name)
  }

  if 2 <= rows.size < @shape.rows.size { rows } else { none }
}

// Some row is highest in every column, so a rank is only looked for in the rows it could be about.
fn Search.ranks(self, place: Rank, around: Context) -> List<Source> {
  ends: List<End> = if place.end is some(end) { [end] } else { End.all.list() }
  var measures = List<Measure>()
  if place.movement is none {
    measures = @shape.columns.map(column => Measure.column(column.name))
  }

  for (earlier, later) in @shape.column_pairs() {
    for direction in movements(place) {
      move = Move { from: earlier.name, to: later.name, direction }
      measures += [:percent_change(move), :difference(move)]
    }
  }

  @subjects(around).flat_map(row => {
    measures.flat_map(measure => ends.map(end => Source.rank(row, measure, end)))
  })
}

pub fn movements(place: Rank) -> List<Direction> {
  if place.movement is some(direction) { return [direction] }
  is_about_speed =
    place.form is :superlative("fastest" | "slowest" | "steepest" | "sharpest" | "most", _)
  if is_about_speed { Direction.all.list() } else { [] }
}

fn Search.trends(self, around: Context) -> List<Source> {
  rows = @subjects(around)

  // The catalog of a long table leaves out most pairs of periods that aren't neighbors.
  between = catalog.changes_between(@from, @shape, @shape.pairs_among(around.named))
  changes = (catalog.changes(@from, @shape, rows) + between).map(listing => listing.0)
  stated = @shape.columns
    .filter(column => names.says_change(column.name))
    .flat_map(column => rows.map(row => Source.amount(:cell(row, column.name))))

  together = @rows_to_add(around).map(added => catalog.changes_of(added, @shape)) else []

  // Once its sentence has named a row, a verb isn't about the whole table.
  (changes + stated + together).filter(found => {
    around.nearest.is_empty()
      or inputs.subjects(found).any(input => input.row is some(row) and rows.has(row))
  })
}

// A story about a run of years is about the last, unless it says otherwise.
fn Search.subjects(self, around: Context) -> List<Text> {
  if not @shape.are_rows_periods { return around.subjects }
  Set.of(around.subjects + @shape.rows.last_items(1).list()).keys()
}
