// Puts rows or columns in order of time, by their names.
import ./calendar
import ./names

const earlier_words: List<Text> = ["before", "old", "then"]
const later_words: List<Text> = ["after", "new", "current", "this", "now"]

// The oldest comes first. Within a year the table's own order stands, or the reverse of it, since a
// year may begin in any month.
pub fn in_time_order<T: Copy + Owned>(periods: [T], name_of: fn(T) -> Text) -> List<T> {
  listed = periods.map(period => name_of(period))
  eras = eras_of(listed)
  var order = List.filled_by(periods.size, at => at)
  if is_newest_first(listed, eras) { order.reverse() }
  order.sorted_by(at => eras[at]).map(at => periods[at])
}

// Returns -1 for a period that comes before any other, 1 for one that comes after, and otherwise 0.
pub fn extreme(name: Str) -> Int {
  words = names.words(name)
  if words.any(word => word is "previous" | "prior" | "earlier") { return -1 }
  if words.has("latest") { 1 } else { 0 }
}

// A year that's only given once, as in "Jan 2026, Feb, Mar", goes on until the next. Within an era,
// "previous" is first and "latest" is last.
fn eras_of(listed: [Text]) -> List<(Int, Int)> {
  var eras = List<(Int, Int)>(), year = 0
  for name in listed {
    year = names.year_in(name) else year
    eras.push((era(name) else year, extreme(name)))
  }

  eras
}

// A period's year. Without one, "before" comes before any year and "this year" after.
fn era(name: Str) -> Int? {
  if names.year_in(name) is some(year) { return year }
  if extreme(name) != 0 { return extreme(name) * Int.max_value() }
  words = names.words(name)
  if words.any(word => later_words.has(word)) { return Int.max_value() }
  if words.any(word => earlier_words.has(word)) { -1 } else { none }
}

fn is_newest_first(listed: [Text], eras: [(Int, Int)]) -> Bool {
  // "Latest, Jan, Feb" isn't, though it begins with the newest.
  others = listed.filter(name => extreme(name) == 0)
  if 1 < others.size < listed.size and runs_back(others.reversed()) { return false }

  [first, .., last] = eras else return false
  if first != last { first > last } else { runs_back(listed) }
}

fn runs_back(listed: [Text]) -> Bool {
  for at in 1..listed.size {
    if not steps_back(listed[at - 1], listed[at]) { return false }
  }

  true
}

// With no year to go by, only the very next period counts, since January also follows December.
fn steps_back(from: Str, to: Str) -> Bool {
  if names.year_in(from) is some(year) and names.year_in(to) is some(other) and year != other {
    return other < year
  }

  // The 26 of "Mar-26" might be a day, so this too only goes by the very next month.
  if calendar.of_row(from) is some(month)
      and calendar.of_row(to) is some(other_month)
      and month.is_month_after(other_month) {
    return true
  }

  (here, there) = (place_in_year(from), place_in_year(to))
  if names.year_in(from) is not none { return not there.is_empty() and there < here }
  here is [later] and there is [earlier] and later - earlier == 1
}

// The month, quarter, half or week, and then the day. It's empty for a date such as 3/4/2026, which
// could be read either way.
fn place_in_year(name: Str) -> List<Int> {
  words = names.words(name)
  numbers = words.filter_map(word => word.to_int()).filter(number => number != names.year_in(name))
  if words.filter_map(word => calendar.number_in_year(word)).first() is some(part) {
    return [part] + numbers
  }

  is_year_first = words.first() is some(word) and names.year_in(word) is not none
  if is_year_first or words.has("week") { numbers } else { [] }
}
