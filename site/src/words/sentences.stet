// Where a story's paragraphs and sentences begin and end.
import ./months
import ./scanner { Scanner }

// A run of bytes in a text.
pub data Span { start: Size, end: Size }

pub fn Span.of(self, text: Str) -> Str { text[@start..@end] }

pub fn Span.has(self, at: Int) -> Bool { @start <= at < @end }

pub fn Span.crosses(self, at: Int) -> Bool { @start < at < @end }

pub fn Span.covers(self, other: Span) -> Bool { @start <= other.start and other.end <= @end }

pub fn Span.moved(self, by: Int) -> Span { Span { start: @start + by, end: @end + by } }

const short_words: List<Text> = [
  "mr", "mrs", "ms", "dr", "prof", "st", "mt", "gov", "sen", "rep", "gen", "lt", "sgt", "rev", "vs",
]

const abbreviations = short_words + months.news_abbreviations

const closing_marks: List<Text> = ["\"", "'", "”", "’", "»", ")"]

// Each line is a paragraph, unless it looks as if an e-mail program has wrapped it.
pub fn paragraphs(text: Str) -> List<Span> {
  var found = List<Span>(), at = 0, is_wrapped = false
  for line in text.split('\n') {
    start = at + line.size - line.trim_start().size
    end = at + line.trim_end().size
    at += line.size + 1
    if line.is_blank() {
      is_wrapped = false
      continue
    }

    continues = is_wrapped and (found.size > 1 or line.trim_start()[0] is 'a'..='z')
    if continues { found[found.size - 1].end = end } else { found.push(Span { start, end }) }
    is_wrapped = line.size >= 50 and not ends_sentence(line.trim_end())
  }

  found
}

pub fn ends_sentence(text: Str) -> Bool {
  var bare = text
  for mark in closing_marks { bare = bare.trim_suffix(mark) }
  bare.bytes.last() is some('.' | '!' | '?')
}

pub fn sentences(text: Str) -> List<Span> {
  paragraphs(text).flat_map(paragraph => sentences_in(text, paragraph))
}

pub fn sentences_in(text: Str, paragraph: Span) -> List<Span> {
  var found = List<Span>(), start = paragraph.start
  for at in paragraph.start..paragraph.end {
    if at <= start or not text[at].is_space() or not ends_sentence(text[start..at]) { continue }
    next = paragraph.end - text[at..paragraph.end].trim_start().size
    if text[next] is 'a'..='z' or is_abbreviation(text, at) { continue }
    found.push(Span { start, end: at })
    start = next
  }

  found.push(Span { start, end: paragraph.end })
  found
}

// A single letter is an initial, or the end of something like "U.S."
fn is_abbreviation(text: Str, end: Int) -> Bool {
  if text[end - 1] != '.' { return false }
  before = Scanner(text, at: end - 1)
  word = before.previous_word()
  is_unit = end - 2 - word.size >= 0 and text[end - 2 - word.size].is_digit()
  if text[..end].ends_with("No.") { return Scanner(text, at: end).is_at_digit(ahead: 1) }
  not is_unit and (word.size == 1 or abbreviations.has(word))
}

fn split(text: Str) -> List<Text> { sentences(text).map(span => "{span.of(text)}") }

expect split("Rents rise\n\nIt was 4.5%. Dr. Ng of the U.S. Army said “no.” 12 left at £3m. Why?\n")
  == ["Rents rise", "It was 4.5%.", "Dr. Ng of the U.S. Army said “no.”", "12 left at £3m.", "Why?"]

expect split("The council's own figures show that filings rose by nearly\nhalf last year.").size
  == 1

expect split("Eviction filings nearly doubled in Eastfield, records show\nBy Ana Ruiz").size == 2
expect split(" \n\n").is_empty()
