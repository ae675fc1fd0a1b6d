// What the words of one claim say.
import ./quantity { Quantity }
import ./rank { Rank }
import ./scanner { Scanner }
import ./trend { Trend }

pub type Wording = quantity(Quantity) | rank(Rank) | trend(Trend)

pub fn read(edit scanner: Scanner) -> Wording? {
  if scanner.attempt(it => rank.read(edit it)) is some(found) { return :rank(found) }
  if scanner.attempt(it => quantity.read(edit it)) is some(found) { return :quantity(found) }
  :trend(try trend.read(edit scanner, [:verb, :adverb]))
}

// Reads a text that's one claim and nothing more.
pub fn parse(words: Str) -> Wording? {
  // A claim only begins with "up to" where that's a ceiling, as it is after "of".
  placed = "of {words}"
  var scanner = Scanner(placed, at: placed.size - words.size)
  found = try read(edit scanner)
  if scanner.is_done() { return found }
  if found is :quantity(amount) and scanner.rest().equals_no_case_ascii(" of") {
    return :quantity(Quantity { ..amount, ends_in_of: true })
  }

  none
}

// Writes the wording with the capitals of the words that it replaces.
pub fn Wording.text(self, replacing: Str = "") -> Text {
  plain: Text = match self {
    :quantity(amount) => amount.text()
    :rank(place) => place.text()
    :trend(verb) => verb.word
  }

  // The letters of "US$4" are a currency's, and say nothing about the sentence's capitals.
  worded =
    replacing.words().list().filter(word => word[0] is 'a'..='z' | 'A'..='Z' and not word.has('$'))
  if worded.is_empty() or not is_capital(worded[0][0]) or not replacing.starts_with(worded[0]) {
    return plain
  }

  // An "A" by itself only shows that a sentence has begun.
  is_in_capitals = replacing == replacing.upper_ascii() and worded.any(word => word.size > 1)
  if is_in_capitals { return plain.upper_ascii() }
  if worded.size > 1 and worded.all(word => is_capital(word[0])) {
    return plain.split(' ').list().map(word => capitalized(word)).join(" ")
  }

  capitalized(plain)
}

fn is_capital(byte: u8) -> Bool { byte is 'A'..='Z' }

pub fn capitalized(text: Str) -> Text {
  first = text.first_chars(1)
  "{first.upper_ascii()}{text[first.size..]}"
}
