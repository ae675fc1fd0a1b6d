// What can be told from the name of a row or a column.
import unicode
import ../words/finder
import ../words/months
import ../words/scanner { is_word_character }

const period_words: List<Text> = [
  "q1", "q2", "q3", "q4", "h1", "h2", "week", "before", "after",
  "old", "new", "previous", "prior", "earlier", "latest", "current", "last", "this", "then", "now",
  "start", "end",
]

const rate_words: List<Text> = [
  "rate", "share", "per", "median", "average", "mean", "avg", "index", "ratio", "price", "score",
  "rank", "turnout",
]

const rise_words: List<Text> = ["change", "growth", "difference", "increase", "rise", "gain"]

const fall_words: List<Text> = [
  "fall", "decline", "loss", "losses", "lost", "cut", "cuts", "drop", "decrease", "reduction",
]

const averages: List<Text> = ["average", "mean", "median"]

const currencies: List<Text> = ["$", "£", "€"]

const scales: List<(Text, Size)> = [
  ("thousands", 3), ("thousand", 3), ("000s", 3), ("millions", 6), ("million", 6), ("billions", 9),
  ("billion", 9), ("bn", 9),
]

// These only count straight after a currency's sign.
const money_scales: List<(Text, Size)> = [
  ("k", 3), ("000", 3), ("m", 6), ("mm", 6), ("mn", 6), ("mil", 6), ("mln", 6),
]

// The words of a name or a sentence, in lower case and without punctuation.
pub fn words(text: Str) -> List<Text> {
  var spaced = ""
  for character in unicode.lower(text).chars {
    spaced.push_char(if is_word_character(character) { character } else { ' ' })
  }

  spaced.words().list().map(word => "{word}")
}

pub fn has_letter(text: Str) -> Bool {
  for character in text.chars {
    if unicode.is_letter(character) { return true }
  }

  false
}

pub fn years_in(text: Str) -> List<Int> {
  words(text).filter_map(word => word.trim_prefix("fy").to_int()).filter(n => finder.is_year(n))
}

pub fn year_in(name: Str) -> Int? { years_in(name).first() }

fn is_period_word(word: Str) -> Bool {
  year_in(word) is not none or months.written_any_way(word) is not none or period_words.has(word)
}

// Whether a row is a time, such as "2025" or "March", so that another row may be its past.
pub fn is_period(name: Str) -> Bool {
  all = words(name)
  year_in(name) is not none or (all.any(word => is_period_word(word)) and topic(name).is_empty())
}

// What a column measures, without when: "filings" for "Filings 2025 (provisional)".
pub fn topic(name: Str) -> Text {
  asides = ["provisional", "revised", "final", "estimate", "year"]
  words(name)
    .filter(word => not (is_period_word(word) or asides.has(word) or word.to_int() is not none))
    .join(" ")
}

// Whether a column gives each row's place in a list.
pub fn is_position(heading: Str) -> Bool { heading.lower_ascii() is "rank" | "position" | "#" }

// Whether a row sums up others. "All Saints" doesn't, and "All districts" does.
pub fn is_summary(name: Str) -> Bool { is_total(name) or is_subtotal(name) or is_average(name) }

pub fn is_total(name: Str) -> Bool {
  all = words(name)
  if all is ["all", "other" | "others" | "remaining", ..] or is_subtotal(name) { return false }
  is_all = all == ["all"] or (name.starts_with("All ") and name.get(4) is some('a'..='z'))
  is_all or all.first() is some("total" | "totals" | "overall") or all.last() is some("total")
}

fn is_subtotal(name: Str) -> Bool {
  words(name.lower_ascii().replace("sub-", "sub").replace("sub ", "sub"))
    .any(word => word is "subtotal" | "subtotals")
}

// "Average of all towns" is one, but "Average rent" is a row like any other.
fn is_average(name: Str) -> Bool {
  lead = words(name.cut('(').0.cut(',').0)
  (words(name).last() is some(word) and averages.has(word))
    or (lead.first() is some(word)
      and averages.has(word)
      and lead.get(1) is none | some("of" | "for" | "across"))
}

pub fn says_percent(heading: Str) -> Bool {
  heading.has('%') or words(heading).any(word => word is "percent" | "percentage" | "pct" | "cent")
}

pub fn says_change(heading: Str) -> Bool {
  words(heading).any(word => rise_words.has(word) or fall_words.has(word))
}

// Whether a number with no sign is a fall in this column.
pub fn says_fall(heading: Str) -> Bool {
  says_change(heading) and not words(heading).any(word => rise_words.has(word))
}

// Rates and averages can't be added up.
pub fn says_rate(heading: Str) -> Bool {
  words(heading) == ["year"] or words(heading).any(word => rate_words.has(word))
}

pub fn currency(heading: Str) -> Text? { currencies.first_where(sign => heading.contains(sign)) }

// The zeros that a heading such as "Budget (£m)" says its cells leave off. "Cases per million" and
// "Sales over $1 million" leave off none, and "Height (m)" is in meters.
pub fn scale(heading: Str) -> Size {
  var marked = heading.lower_ascii().replace("/", " per ")
  for sign in currencies { marked = marked.replace(sign, " currency ") }
  all = words(marked)
  for at, word in all {
    is_money = all.get(at - 1) == "currency"
    zeros = zeros_for(word, is_money) else continue
    before = all.get(at - if is_money { 2 } else { 1 }) else ""
    is_counted = before.to_int() is some(number) and not finder.is_year(number)
    is_figure = is_counted and not word.ends_with("s") and marked.contains("{before} {word}")
    if before != "per" and not is_figure { return zeros }
  }

  0
}

fn zeros_for(word: Str, is_money: Bool) -> Size? {
  if scales.first_where(entry => entry.0 == word) is some(found) { return found.1 }
  if is_money { money_scales.first_where(entry => entry.0 == word)?.1 } else { none }
}

expect topic("Filings 2025 (provisional)") == "filings" and topic("FY2024-25") == ""
expect is_period("2025-03") and is_period("March") and not is_period("New Haven")
expect is_total("All districts") and is_total("Grand Total") and not is_total("All Saints")

expect ["Budget (£m)", "Cost, $000", "Jobs (thousands)", "Height (m)", "Cases per million"].map(
  name => scale(name)
) == [6, 3, 3, 0, 0]
