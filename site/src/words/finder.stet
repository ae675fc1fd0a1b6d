// Finds the claims in a sentence, and passes over dates, ages, codes and turns of phrase.
import ./figure { Figure }
import ./months
import ./quantity { Quantity }
import ./rank { Rank }
import ./scanner { Scanner, is_word_character }
import ./sentences { Span }
import ./trend
import ./wording { Wording }

// After one of these, a fraction is a part of something, unlike the one in "a third year".
const after_fractions: List<Text> = [
  "of", "the", "its", "their", "all", "as", "was", "were", "is", "are", "had", "have", "came",
  "said", "in", "to", "and", "or",
]

const after_multiples: List<Text> = ["the", "its", "their", "that", "as", "what", "last"]
const before_halves: List<Text> = ["first", "second", "last", "latter", "other"]
const before_particles: List<Text> = ["make", "makes", "made", "making", "take", "takes", "took"]

// After one of these, the "up" of "up to" says which way a number went.
const verbs_of_motion: List<Text> = [
  "go", "goes", "going", "gone", "went", "edge", "edges", "edged", "edging", "tick", "ticks",
  "ticked", "ticking", "inch", "inches", "inched", "inching", "creep", "creeps", "crept", "creeped",
  "creeping", "move", "moves", "moved", "moving",
]

// What the table can tell the finder. A number such as 1987 is a year unless it's in `numbers`, and
// the 3 of "Ward 3" is a claim unless "ward 3" is in `labels`.
pub data Hints { numbers: Set<Int> = Set(), labels: Set<Text> = Set() }

pub fn find(sentence: Str, hints: Hints) -> List<Span> {
  var found = List<Span>(), scanner = Scanner(sentence)
  while not scanner.is_done() {
    before = Scanner(sentence, at: scanner.at)
    is_start = can_start(before) or is_direction(before)
    if is_start and scanner.attempt(it => read_wording(edit it)) is some(said) {
      if is_claim(said, before, scanner, hints) {
        found.push(Span { start: before.at, end: scanner.at })
      }
    } else {
      scanner.at += scanner.rest().first_chars(1).size
    }
  }

  found
}

// "Climbed up to 412" is read as "climbed to 412", so its figure is left for a claim of its own.
fn read_wording(edit scanner: Scanner) -> Wording? {
  start = copy scanner.at
  said = try wording.read(edit scanner)
  if not is_two_claims(said) { return said }
  scanner.at = start
  :trend(try trend.read(edit scanner, [:verb]))
}

pub fn is_two_claims(said: Wording) -> Bool {
  :quantity(Quantity { movement: some(:before(word, " up to ")), .. }) = said else return false
  word.direction == :up and word.role != :noun and word.word != "up"
}

// Nothing starts inside a word, or partway through "10:30", "COVID-19" or "2025-26".
fn can_start(scanner: Scanner) -> Bool {
  if scanner.rest()[0].is_space() { return false }
  var before = scanner.text[..scanner.at]
  previous = before.next_back() else return true
  if is_word_character(previous) { return false }

  // The dash of "10%-15%" isn't a minus sign.
  if previous is '%' | ')' and ["-", "–"].any(dash => scanner.rest().starts_with(dash)) {
    return false
  }

  if scanner.rest().starts_with("up ") { return not before_particles.has(scanner.previous_word()) }

  earlier = before.next_back() else return true
  match previous {
    '.' | ',' | ':' | '/' => not (earlier.is_digit() and scanner.is_at_digit())
    '-' | '–' if earlier.is_digit() => not is_year(before_dash(scanner))
    '-' => not is_word_character(earlier)
    else => true
  }
}

fn before_dash(scanner: Scanner) -> Int {
  before = scanner.text[..scanner.at].trim_suffix("-").trim_suffix("–")
  before.last_bytes(4).to_int() else 0
}

pub fn is_year(number: Int) -> Bool { 1800 <= number <= 2100 }

fn is_claim(said: Wording, before: Scanner, after: Scanner, hints: Hints) -> Bool {
  match said {
    :quantity(amount) => is_quantity(amount, before, after, hints)
    :rank(place) => is_rank(place, before)
    :trend(word) if word.role == :adverb => is_direction(before)
    // Outside a headline, "Rose" is likelier to be someone's name.
    :trend(_) => before.rest()[0] is 'a'..='z' or is_in_capitals(before.text)
  }
}

// A headline in title case may leave short words such as "with" in lower case.
fn is_in_capitals(sentence: Str) -> Bool {
  sentence.words().all(word => word.size <= 4 or word[0] is not 'a'..='z')
    and (sentence == sentence.upper_ascii() or not sentences.ends_sentence(sentence))
}

// Whether an "up" or a "down" that's a claim by itself comes next.
fn is_direction(before: Scanner) -> Bool {
  var after = Scanner(before.text, at: before.at)
  if not after.skip_any(["up", "down"]) or before.is_inside_word() { return false }
  after.is_before(["from"]) or (after.is_before(["to"]) and before.is_after(verbs_of_motion))
}

fn is_quantity(said: Quantity, before: Scanner, after: Scanner, hints: Hints) -> Bool {
  if runs_on(after) { return false }
  is_bare = said.hedge == :plain and said.movement is none
  match said.amount {
    :figure(written) if looks_like_year(written) and said.movement is none => {
      // "Nearly 2000" is a round figure, where "more than 2019" is likelier a comparison.
      hints.numbers.has(written.digits) or (said.hedge != :plain and written.digits % 50 == 0)
    }
    :figure(written) if is_bare and hints.labels.has("{before.previous_word()} {written.text()}") =>
      false
    :figure(written) => not is_bare or is_figure(written, before, after)
    :fraction(part) if part.form is :named(_, _) and is_bare => {
      is_last = not after.rest().starts_with(" ") and not after.rest().starts_with("-")
      (is_last or after.is_before(after_fractions))
        and not before_halves.has(before.previous_word())
    }
    :multiple(word) if word.form is :noun | :adverb and is_bare => after.is_before(after_multiples)
    else => true
  }
}

// Whether the number goes on into a time, a date, a version or an age.
fn runs_on(after: Scanner) -> Bool {
  is_joined = after.rest().get(0) is some(':' | '/' | '.' | ',') and after.is_at_digit(ahead: 1)
  is_joined or after.rest().starts_with("-year-old") or after.is_before(["a.m", "p.m", "am", "pm"])
}

// Whether it may be a year, even if the table has that number.
pub fn may_be_year(said: Quantity) -> Bool {
  said.hedge == :plain and said.amount is :figure(written) and looks_like_year(written)
}

fn looks_like_year(written: Figure) -> Bool {
  is_year(written.digits) and not written.is_spelled and written.text() == "{written.digits}"
}

fn is_figure(written: Figure, before: Scanner, after: Scanner) -> Bool {
  if not written.ending.is_empty() or not written.currency.is_empty() { return true }

  // "One" is far more often a pronoun than a count.
  if written.is_spelled { return written.digits != 1 }
  if before.text[..before.at].ends_with("No. ") { return false }
  is_day = written.places == 0 and 1 <= written.digits <= 31
  not (is_day and (is_after_month(before) or is_before_month(after)))
}

fn is_after_month(before: Scanner) -> Bool {
  end = before.text[..before.at].trim_end().trim_suffix(".").size
  months.in_dates.has(Scanner(before.text, at: end).previous_word())
}

// The capital tells "12 May" from "12 may close".
fn is_before_month(after: Scanner) -> Bool {
  after.is_before(months.in_dates) and after.rest().trim_start().get(0) is some('A'..='Z')
}

fn is_rank(place: Rank, before: Scanner) -> Bool {
  :superlative(word, _) = place.form else return true
  lead = before.text[..before.at].last_bytes(11).lower_ascii()
  if lead.ends_with("one of the ") or lead.ends_with("among the ") { return false }
  needs_article =
    word is "most" | "least" | "best" | "worst" and place.place == 1 and not place.is_tied
  not needs_article or before.previous_word() == "the"
}
