// Where a story's quotations are. If the marks leave any doubt, it takes the longer quotation,
// since a false warning costs less than changing what someone said.
import unicode
import ./scanner { Scanner, is_word_character }
import ./sentences { Span }

type Family = single | double | angled

// What a mark may do. A `possessive` is one that could end a quotation, or could be an apostrophe.
type Mark = opening | closing | either | possessive

// What's next to a mark.
type Side = word | space | punctuation

pub fn find(text: Str) -> List<Span> { Family.all.flat_map(family => find_family(text, family)) }

fn find_family(text: Str, family: Family) -> List<Span> {
  var found = List<Span>(), may_go_on = false, previous_start = 0
  for paragraph in sentences.paragraphs(text) {
    var depth = 0
    for (at, mark) in marks(text, paragraph, family) {
      last_end = found.last()?.end else -1
      is_here = last_end >= paragraph.start
      can_close = if mark == :possessive { may_go_on and is_here } else { may_go_on or is_here }
      if mark == :opening or (mark == :either and not can_close) {
        // A long quotation opens each of its paragraphs, and only closes the last.
        if may_go_on and at == paragraph.start and last_end >= previous_start {
          found[found.size - 1].end = at
        }

        if depth == 0 { found.push(Span { start: at, end: paragraph.end }) }
        (depth, may_go_on) = (depth + 1, true)
      } else if depth > 1 {
        if mark != :possessive { depth -= 1 }
      } else if can_close {
        found[found.size - 1].end = at
        (depth, may_go_on) = (0, mark == :possessive)
      }
    }

    previous_start = paragraph.start
  }

  found
}

fn marks(text: Str, paragraph: Span, family: Family) -> List<(Int, Mark)> {
  var found = List<(Int, Mark)>(), rest = paragraph.of(text)
  while not rest.is_empty() {
    at = paragraph.end - rest.size
    character = rest.next_char() else break
    before = text[paragraph.start..at]
    mark: Mark? = match (family, character) {
      (:single, '‘' | '’' | '\'') => single_mark(character, before, rest)
      (:double, '“') => :opening
      (:double, '”') => :closing
      (:double, '"') => double_mark(before, rest)
      (:angled, '«') => :opening
      // Some languages open with this one.
      (:angled, '»') => if (side_before(before), side_after(rest)) is (:space, :word) {
        :opening
      } else {
        :closing
      }
      else => none
    }

    if mark is some(kind) { found.push((at, kind)) }
  }

  found
}

// It's none for an apostrophe, as in "it's", "the U.S.'s" or "the ’90s".
fn single_mark(character: Char, before: Str, after: Str) -> Mark? {
  var ahead = Scanner(after)
  match (side_before(before), side_after(after)) {
    (:word, :word) => none
    (:punctuation, :word) if ahead.skip_words("s") => none
    _ if character == '‘' => :opening
    (_, :word) => if character == '’' { none } else { :opening }
    (:word, :space) if before.bytes.last() is some('s' | 'S') => :possessive
    (:word, _) | (:punctuation, :space) => :closing
    _ if character == '’' => :closing
    (:space, :punctuation) => :opening
    else => if before.is_empty() { :opening } else { :either }
  }
}

fn double_mark(before: Str, after: Str) -> Mark {
  match (side_before(before), side_after(after)) {
    (:space | :punctuation, :word) | (:space, :punctuation) => :opening
    // The mark in 12" may stand for inches, so it never opens a quotation.
    _ if before.bytes.last() is some('0'..='9') => :closing
    else => if before.is_empty() { :opening } else { :either }
  }
}

// A quotation opens after a bracket or a colon as it does after a space.
fn side_before(before: Str) -> Side {
  var rest = before
  last = rest.next_back() else return :space
  if last is '(' | '[' | ':' { :space } else { side(last) }
}

fn side_after(after: Str) -> Side {
  var rest = after
  side(rest.next_char() else return :space)
}

fn side(character: Char) -> Side {
  if is_word_character(character) { return :word }
  if unicode.trim("{character}").is_empty() { :space } else { :punctuation }
}
