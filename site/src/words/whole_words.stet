// The words that a text can be marked by.
import unicode
import ./scanner { Scanner }
import ./sentences { Span }

// A word has no punctuation at its ends, unless that's part of a claim, as the sign of "-4" is.
pub fn find(text: Str, claims: [Span]) -> List<Span> {
  var found = List<Span>(), rest = text
  while not rest.is_empty() {
    start = text.size - rest.size
    character = rest.next_char() else break
    if unicode.trim("{character}").is_empty() { continue }
    if is_punctuation(character, text, start) and not claims.any(span => span.has(start)) {
      continue
    }

    end = text.size - rest.size
    if found.last()?.end == start {
      found[found.size - 1].end = end
    } else {
      found.push(Span { start, end })
    }
  }

  found
}

// As much of a run as comes before its first punctuation.
pub fn before_punctuation(text: Str, run: Span) -> Span {
  var end = run.start
  for character in run.of(text).chars {
    if is_punctuation(character, text, end) { break }
    end += "{character}".size
  }

  Span { ..run, end }
}

// "Ashby's", "runner-up" and "10:30" are one word each.
fn is_punctuation(character: Char, text: Str, at: Int) -> Bool {
  (before, after) = (Scanner(text, at: at), Scanner(text, at: at + "{character}".size))
  match character {
    '\'' | '’' | '-' | '.' => not (before.is_inside_word() and after.is_at_word_character())
    ',' | ':' => not (before.is_at_digit(ahead: -1) and after.is_at_digit())
    else => `"“”‘«»()[]{}—–/…!?;*`.contains("{character}")
  }
}

fn split(text: Str, claims: [Span] = []) -> List<Text> {
  find(text, claims).map(span => "{span.of(text)}")
}

expect split("“Ashby's runner-up—at 10:30, (£1,204.5) 'or' 37%.”\u{a0}Cafe\u{301}--so")
  == ["Ashby's", "runner-up", "at", "10:30", "£1,204.5", "or", "37%", "Cafe\u{301}", "so"]

expect split("By -4, or -5.", [Span { start: 3, end: 5 }]) == ["By", "-4", "or", "5"]
