// The years that a sentence puts a claim in, and the sources that those rule out.
import ../links/inputs
import ../links/source { Source }
import ../tables/names
import ../tables/table { Table }
import ../words/finder
import ../words/sentences { Span }
import ../words/whole_words
import ../words/wording

pub type Years { given: List<Int> = [] }

pub fn Years.new() -> Years { Years {} }

pub fn Years.is_empty(self) -> Bool { @given.is_empty() }

// A rank or a direction goes by every year in its sentence.
pub fn Years.in_sentence(sentence: Str) -> Years { Years { given: names.years_in(sentence) } }

// A figure only goes by those between it and the next claim or punctuation. A year is a claim too
// if some cell happens to have that number, and it still counts.
pub fn Years.after_figure(text: Str, figure: Span, sentence: Span, next_claim: Span?) -> Years {
  end = min(max(figure.end, sentence.end), next_claim?.end else text.size)
  var run = whole_words.before_punctuation(text, Span { start: figure.end, end })
  if next_claim is some(next) and next.start < run.end and not may_be_year(next.of(text)) {
    run.end = next.start
  }

  Years { given: names.years_in(run.of(text)) }
}

fn may_be_year(words: Str) -> Bool {
  wording.parse(words) is some(:quantity(said)) and finder.may_be_year(said)
}

pub fn in_headings(from: Table) -> List<Int> {
  names.years_in((from.key_headings + from.names(:column)).join(" "))
}

// A year that's in no heading says nothing about which column is meant.
pub fn Years.among(self, heading_years: [Int]) -> Years {
  Years { given: @given.filter(year => heading_years.has(year)) }
}

// Whether there are some, and the source's headings only have other years.
pub fn Years.rule_out(self, found: Source) -> Bool {
  if @is_empty() { return false }
  own = inputs.all(found).flat_map(cell => names.years_in(cell.column))
  not own.is_empty() and not own.any(year => @given.has(year))
}
