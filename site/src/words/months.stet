// The months, as stories and tables write them. Every word here is in lower case.

// A table may cut any month to three letters. News style only shortens seven, as in "Sept. 12", so
// a story's "Mar" or "Jun" isn't taken for a date.
table Month | in_tables: Str | in_news: Str? {
  january   | "jan"          | "jan"
  february  | "feb"          | "feb"
  march     | "mar"          | none
  april     | "apr"          | none
  may       | "may"          | none
  june      | "jun"          | none
  july      | "jul"          | none
  august    | "aug"          | "aug"
  september | "sep"          | "sept"
  october   | "oct"          | "oct"
  november  | "nov"          | "nov"
  december  | "dec"          | "dec"
}

pub const news_abbreviations: List<Text> = Month.all.filter_map(month => "{try month.in_news}")

// The words that make a date of the number beside them.
pub const in_dates: List<Text> = Month.all.map(month => "{month.name}") + news_abbreviations

// January is 1.
pub fn written_in_full(word: Str) -> Int? { Int(try Month.from_name(word)) + 1 }

// The same, for any of its forms. This is asked of every word in a table's names.
pub fn written_any_way(word: Str) -> Int? { numbers.get(word) }

const numbers = numbers_by_form()

fn numbers_by_form() -> Map<Text, Int> {
  var found = Map<Text, Int>()
  for month in Month.all {
    for form in [month.name, month.in_tables, month.in_news else month.name] {
      found[form] = Int(month) + 1
    }
  }

  found
}

expect ["january", "sep", "sept", "december", "marc"].map(word => written_any_way(word))
  == [1, 9, 9, 12, none]

expect written_in_full("may") == 5 and written_in_full("sept") is none
