// What the editor says that some words of hers mean.
import unicode
import ./finder
import ./quantity
import ./scanner { Scanner }
import ./trend
import ./wording { Wording }

// What a claim says. If it has a meaning, its own words aren't read.
pub fn said(words: Str, meaning: Text?) -> Wording? {
  if meaning is some(text) { read(text) } else { wording.parse(words) }
}

pub fn read(meaning: Str) -> Wording? { wording.parse(meaning) else comparison(meaning) }

// "More" and "less" are judged as "rose" and "fell" are, from the other number to her own.
fn comparison(meaning: Str) -> Wording? {
  if meaning.lower_ascii() is not "more" | "less" { return none }
  var scanner = Scanner(meaning)
  :trend(try trend.read(edit scanner, [:comparison]))
}

pub fn is_comparison(found: Wording) -> Bool { found is :trend(word) and word.role == :comparison }

// The one claim that the page would read, if she had written this at that place in her story.
pub fn from_typed(typed: Str, place: Scanner) -> Text? {
  var scanner = Scanner(unicode.trim(typed))
  if not quantity.allows_ceiling(place) and scanner.skip_words("up to") { _ = scanner.skip_space() }
  meaning: Text = scanner.rest()
  if finder.is_two_claims(try read(meaning)) { none } else { meaning }
}
