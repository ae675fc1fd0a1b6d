// What the editor says that some words of hers mean.
import unicode
import ./finder
import ./quantity
import ./scanner { Scanner }
import ./wording { Wording }

// What a claim says. If it has a meaning, its own words aren't read.
pub fn said(words: Str, meaning: Text?) -> Wording? {
  wording.parse(meaning else words)
}

// The one claim that the page would read, if she had written this at that place in her story.
pub fn from_typed(typed: Str, place: Scanner) -> Text? {
  var scanner = Scanner(unicode.trim(typed))
  if not quantity.allows_ceiling(place) and scanner.skip_words("up to") { _ = scanner.skip_space() }
  meaning: Text = scanner.rest()
  if finder.is_two_claims(try said("", meaning)) { none } else { meaning }
}
