// Months and quarters, as a story writes them and as a table names its rows.
import ../words/months
import ../words/scanner { Scanner }
import ../words/sentences { Span }
import ./names

const quarters: List<Text> = ["q1", "q2", "q3", "q4"]
const ordinals: List<Text> = ["first", "second", "third", "fourth"]

// These count from 1, as a date does.
type Part = month(Int) | quarter(Int)

// The year of a row such as "Mar-26" has just its last two digits.
pub type Period { part: Part, year: Int? = none }

// Whether a story that gives this period may mean that row's.
pub fn Period.may_mean(self, row: Period) -> Bool {
  (some(said), some(year)) = (@year, row.year) else return @part == row.part
  @part == row.part and (year == said or year == said % 100)
}

// Whether both have a year, and this is the very next month. "Jan-00" follows "Dec-99".
pub fn Period.is_month_after(self, earlier: Period) -> Bool {
  (:month(month), some(year)) = (@part, @year) else return false
  (:month(earlier_month), some(earlier_year)) = (earlier.part, earlier.year) else return false
  12 * (year - earlier_year).floor_mod(100) + month - earlier_month == 1
}

// Reads a name such as "Mar", "March 2026", "2026 MAR", "Mar-26", "2026-03" or "Q2 2026".
pub fn of_row(name: Str) -> Period? {
  words = names.words(name)
  if words is [only] { return Period { part: try part_called(only) } }
  [first, second] = words else return none

  // Without its hyphen, the 26 of "Mar-26" would be a day.
  number = if name.has('-') and second.size == 2 { second.to_int() } else { none }
  if part_called(first) is some(part) {
    return Period { part, year: try (names.year_in(second) else number) }
  }

  month = if number is some(n) and 1 <= n <= 12 { some(Part.month(n)) } else { none }
  Period { part: try (part_called(second) else month), year: try names.year_in(first) }
}

fn part_called(word: Str) -> Part? {
  if quarters.find(word) is some(at) { return :quarter(at + 1) }
  :month(try months.written_any_way(word))
}

// The number within its year of the month, quarter or half that this word gives.
pub fn number_in_year(word: Str) -> Int? {
  if word is "h1" | "h2" { return word[1..].to_int() }
  (:month(number) | :quarter(number)) = try part_called(word)
  number
}

// The months and quarters that a text gives, in order. A span leaves out the year.
pub fn find(text: Str) -> List<(Span, Period)> {
  var found = List<(Span, Period)>(), scanner = Scanner(text)
  while not scanner.is_done() {
    if scanner.attempt(it => read_period(edit it)) is some(given) {
      found.push(given)
    } else if read_word(edit scanner).is_empty() {
      scanner.at += scanner.rest().first_chars(1).size
    }
  }

  found
}

fn read_period(edit scanner: Scanner) -> (Span, Period)? {
  year_before = scanner.attempt(it => read_year_before(edit it))
  start = copy scanner.at
  part = try read_part(edit scanner)
  span = Span { start, end: scanner.at }
  (span, Period { part, year: scanner.attempt(it => read_year_after(edit it)) else year_before })
}

fn read_part(edit scanner: Scanner) -> Part? {
  is_capital = scanner.rest().get(0) is some('A'..='Z')
  word = read_word(edit scanner).lower_ascii()
  if is_capital and months.written_in_full(word) is some(number) { return :month(number) }
  if quarters.find(word) is some(at) { return :quarter(at + 1) }
  at = try ordinals.find(word)
  if scanner.skip_space_or_hyphen() and scanner.skip_words("quarter") {
    :quarter(at + 1)
  } else {
    none
  }
}

// A story may follow its table in writing "2026 Q2".
fn read_year_before(edit scanner: Scanner) -> Int? {
  if not scanner.is_at_digit() { return none }
  word = read_word(edit scanner)
  if scanner.is_before(quarters) and scanner.skip_space() { names.year_in(word) } else { none }
}

// It's a year in "March 2026", "March of 2026" and "March, 2026.", but not "March, 2000 people".
fn read_year_after(edit scanner: Scanner) -> Int? {
  has_comma = scanner.skip(",")
  if not scanner.skip_space_or_hyphen() { return none }
  if scanner.skip_words("of") { _ = scanner.skip_space() }
  year = try names.year_in(read_word(edit scanner))
  var ahead = Scanner(scanner.text, at: scanner.at)
  if has_comma and ahead.skip_space() and ahead.is_at_word_character() { none } else { year }
}

fn read_word(edit scanner: Scanner) -> Text {
  start = copy scanner.at
  while scanner.is_at_word_character() { scanner.at += scanner.rest().first_chars(1).size }
  scanner.since(start)
}

expect ["2026M03", "2026-03-01", "3 March 2026", "Mar 26", "2025-26", "Marc", "2026"].all(
  name => of_row(name) is none
)
