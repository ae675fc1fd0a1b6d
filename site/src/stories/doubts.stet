// What keeps a source from being confirmed for the editor, as a clear match or as a repeat.
import ../links/source { Source }
import ../proposals/naming { Passage }
import ../tables/table { Table }
import ./review { Item }
import ./story { Story }

// Each reason follows "One source matches, but".
pub table Doubt | reason: Str {
  rivals        | "there may be others. This table is too large to search in full, or two of its rows or columns have one name."
  may_be_year   | "this number may be a year."
  other_year    | "the story puts this figure in another year."
  unnamed       | "the story doesn't name it here, so that may be chance."
}

// The first thing that keeps a claim's only proposal from being a clear match.
pub fn about_sole_source(item: Item) -> Doubt? {
  only = item.proposals[0]
  if only.may_have_rivals { return :rivals }
  if item.may_be_year() { return :may_be_year }
  if item.years.rule_out(only.link.source) { return :other_year }
  if only.is_anchored { none } else { :unnamed }
}

// A story's text, and every row of either table that its sentences may name.
pub type Prose { text: Text, rows: List<Text> }

pub fn Prose.of(story: Story, original: Table, latest: Table) -> Prose {
  text = story.text()
  named = naming.rows_in(text, original, latest)
  Prose { rows: naming.with_summaries(naming.with_summaries(named, original), latest), text }
}

// A repeat needn't name its source, but its sentence mustn't give another year or only other rows.
pub fn Prose.rules_out_repeat(self, item: Item, found: Source, latest: Table) -> Bool {
  item.years.rule_out(found)
    or Passage(item.sentence.of(@text)).names_only_others(found, @rows, latest)
}
