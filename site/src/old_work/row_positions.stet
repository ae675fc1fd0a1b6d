// An earlier page named the rows of some ranked lists by their positions. This gives what it saved
// the names that those rows have today.
import ../links/source { Source, Term }
import ../links/verdict { Link }
import ../stories/story { Claim, Story }
import ../tables/reader
import ../tables/row_names
import ../tables/table { Rename, Table }
import ../tables/totals { Answer }

pub fn mend(
  edit story: Story,
  edit renames: List<Rename>,
  edit answers: List<Answer>,
  original: Str,
  revised: Str,
) {
  claim story == old story or changes_only_sources(old story, story)

  rows = positions(original, revised) else return
  story = rows.relink(story)
  renames = renames.filter_map(saved => rows.rename(saved))
  answers = answers.map(saved => Answer { ..saved, row: rows.name_at(saved.row) })
}

// One table, as it was read then and as it's read now. Its rows are in the same order in both.
data Readings { then: Table, now: Table }

fn Readings.name_at(self, position: Str) -> Text? {
  @now.rows.get(try @then.position(:row, position))?.name
}

type Positions { original: Readings, revised: Readings? }

// It's none unless the original's rows have other names than they had.
fn positions(original: Str, revised: Str) -> Positions? {
  first = Readings { then: read_by_position(original), now: reader.read(original) } catch _ {
    return none
  }

  if first.then.key_headings == first.now.key_headings { return none }
  Positions { revised: first.of_revision(revised), original: first }
}

// That page took the leading columns, even one such as "Rank".
fn read_by_position(text: Str) -> Table fails reader.Unreadable {
  grid = reader.grid_of(text)
  grid.named_by(row_names.leading_keys(grid.body, grid.contents), [])
}

fn Readings.of_revision(self, text: Str) -> Readings? {
  Readings {
    then: reader.read_revision(text, @then),
    now: reader.read_revision(text, @now),
  } catch _ {
    return none
  }
}

// A position that the original doesn't have can only have been chosen in the revision.
fn Positions.name_at(self, position: Str) -> Text {
  @original.name_at(position) else @revised_name_at(position)
}

fn Positions.revised_name_at(self, position: Str) -> Text {
  @revised?.name_at(position) else position
}

// It's none if the row had only moved.
fn Positions.rename(self, saved: Rename) -> Rename? {
  if saved.axis == :column { return saved }
  (original, revised) = (@name_at(saved.original), @revised_name_at(saved.revised))
  if original == revised { none } else { Rename { ..saved, original, revised } }
}

// The text is the same, and so is each claim, but for the source of one that's linked.
pub spec fn changes_only_sources(was: Story, now: Story) -> Bool {
  now.characters() == was.characters()
    and now.claims.size == was.claims.size
    and every index, it in was.claims { is_relinked(it, now.claims[index]) }
}

spec fn is_relinked(was: Claim, now: Claim) -> Bool {
  if was.decision is :confirmed(before) and now.decision is :confirmed(after) {
    now == Claim { ..was, decision: :confirmed(Link { ..before, source: after.source }) }
  } else {
    now == was
  }
}

fn Positions.relink(self, earlier: Story) -> Story {
  claim changes_only_sources(earlier, result)

  var story = copy earlier
  for index, it in earlier.claims {
    :confirmed(link) = it.decision else continue
    story.decide(index, :confirmed(Link { ..link, source: @source(link.source) }))
  }

  story
}

fn Positions.source(self, saved: Source) -> Source {
  match saved {
    :amount(term) => :amount(@term(term))
    :proportion(term) => :proportion(@term(term))
    :share(part, whole) => :share(@term(part), @term(whole))
    :change(from, to) => :change(@term(from), @term(to))
    :rank(row, measure, end) => :rank(@name_at(row), measure, end)
    :row_count | :move_count(_) | :threshold_count(_) => saved
  }
}

fn Positions.term(self, saved: Term) -> Term {
  match saved {
    :cell(row, column) => :cell(@name_at(row), column)
    :across(row, columns) => :across(@name_at(row), columns)
    :sum(rows, column) => :sum(rows.map(row => @name_at(row)), column)
    :total(_) | :average(_) => saved
  }
}
