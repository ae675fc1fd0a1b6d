// A place in a text, for the readers of figures and phrases. A reader that returns none may have
// moved it, so one that tries several things goes through `attempt`.
import unicode

const spaces: List<Text> = [" ", "\t", "\u{a0}", "\u{202f}", "\u{2009}"]

pub type Scanner { pub readonly text: Str, pub at: Int = 0 }

pub fn Scanner.new(text: Str, at: Int = 0) -> Scanner { Scanner { text, at } }

pub fn Scanner.rest(self) -> Str { @text[@at..] }

pub fn Scanner.since(self, start: Int) -> Text { @text[start..@at] }

pub fn Scanner.is_done(self) -> Bool { @at == @text.size }

// Runs a reader, and goes back to where it began if that finds nothing.
pub fn Scanner.attempt<T: Owned>(edit self, reader: fn(edit Scanner) -> T?) -> T? {
  start = copy @at
  found = reader(edit self)
  if found is none { @at = start }
  found
}

// Passes over these characters, in either case.
pub fn Scanner.skip(edit self, wanted: Str) -> Bool {
  here = @text.bytes.slice(@at, @at + wanted.size) else return false
  if not here.equals_no_case_ascii(wanted) { return false }
  @at += wanted.size
  true
}

// Passes over the space between two words, which may have a line break but no blank line.
pub fn Scanner.skip_space(edit self) -> Bool {
  start = copy @at
  while spaces.any(space => @skip(space)) {}
  if @skip("\n") {
    while spaces.any(space => @skip(space)) {}
  }

  @at > start
}

pub fn Scanner.skip_space_or_hyphen(edit self) -> Bool { @skip("-") or @skip_space() }

// Passes over whole words, however they're spaced, or stays put if they aren't next.
pub fn Scanner.skip_words(edit self, words: Str) -> Bool {
  start = copy @at
  for word in words.split(' ') {
    if (@at > start and not @skip_space()) or not @skip(word) {
      @at = start
      return false
    }
  }

  if @is_at_word_character() { @at = start }
  @at > start
}

pub fn Scanner.skip_any(edit self, choices: [Text]) -> Bool {
  choices.any(words => @skip_words(words))
}

// Passes over the first entry whose words come next, and returns what they mean.
pub fn Scanner.read_entry<T: Copy + Owned>(edit self, entries: [(Text, T)]) -> T? {
  for (words, meaning) in entries {
    if @skip_words(words) { return meaning }
  }

  none
}

pub fn Scanner.is_at_word_character(self) -> Bool {
  var rest = @rest()
  rest.next_char() is some(next) and is_word_character(next)
}

pub fn Scanner.is_at_digit(self, ahead: Int = 0) -> Bool {
  @text.get(@at + ahead) is some(byte) and byte.is_digit()
}

// Whether a space and then one of these comes next.
pub fn Scanner.is_before(self, choices: [Text]) -> Bool {
  var ahead = Scanner(@text, at: @at)
  ahead.skip_space() and ahead.skip_any(choices)
}

// Whether one of these words and then a space has just gone by.
pub fn Scanner.is_after(self, choices: [Text]) -> Bool {
  var before = @text[..@at].trim_end()
  while spaces.first_where(space => before.ends_with(space)) is some(space) {
    before = before.trim_suffix(space).trim_end()
  }

  before.size < @at and choices.any(word => {
    before.last_bytes(word.size).equals_no_case_ascii(word)
      and not Scanner(@text, at: before.size - word.size).is_inside_word()
  })
}

// Whether a word runs up to this place, as in "setup" or "runner-up".
pub fn Scanner.is_inside_word(self) -> Bool {
  var before = @text[..@at].trim_suffix("-")
  before.next_back() is some(last) and is_word_character(last)
}

// The word before this place, in lower case, if only spaces come between.
pub fn Scanner.previous_word(self) -> Text {
  before = @text[..@at].trim_end()
  var start = before.size
  while start > 0 and before[start - 1] is 'a'..='z' | 'A'..='Z' { start -= 1 }
  before[start..].lower_ascii()
}

pub fn is_word_character(character: Char) -> Bool {
  character.is_digit() or unicode.is_letter(character)
}
