// Numbers in words, and ordinals.
import ./scanner { Scanner }

const small: List<Text> = [
  "zero", "one", "two", "three", "four", "five", "six", "seven", "eight", "nine", "ten", "eleven",
  "twelve", "thirteen", "fourteen", "fifteen", "sixteen", "seventeen", "eighteen", "nineteen",
]

const tens: List<Text> = [
  "twenty", "thirty", "forty", "fifty", "sixty", "seventy", "eighty", "ninety",
]

const ordinals: List<Text> = [
  "first", "second", "third", "fourth", "fifth", "sixth", "seventh", "eighth", "ninth", "tenth",
  "eleventh", "twelfth", "thirteenth", "fourteenth", "fifteenth", "sixteenth", "seventeenth",
  "eighteenth", "nineteenth",
]

const scales: List<Text> = ["hundred", "thousand", "million", "billion", "trillion"]

// Reads a number from zero to ninety-nine.
pub fn read_number(edit scanner: Scanner) -> Int? {
  if small.find_where(word => scanner.skip_words(word)) is some(number) { return number }
  ten = 20 + 10 * (try tens.find_where(word => scanner.skip_words(word)))
  unit = scanner.attempt(it => {
    if not it.skip("-") { return none }
    small[..10].find_where(word => it.skip_words(word))
  })

  ten + (unit else 0)
}

// Reads a number under a million, such as "two hundred and forty". It stops before the last word of
// one like "two hundred" or "forty thousand", since that word gives the figure's precision.
pub fn read_long_number(edit scanner: Scanner) -> Int? {
  number = try read_group(edit scanner)
  rest = scanner.attempt(it => {
    if not (it.skip_space() and it.skip_words("thousand") and skip_and(edit it)) { return none }
    group = try read_hundreds(edit it)
    if ends_number(it) and not it.is_before(scales) { group } else { none }
  })

  if rest is some(group) { number * 1000 + group } else { number }
}

// A round hundred is only read whole before another word, as in "two hundred thousand".
fn read_group(edit scanner: Scanner) -> Int? {
  whole = scanner.attempt(it => {
    number = try read_hundreds(edit it)
    if number < 100 or number % 100 != 0 or it.is_before(scales[1..]) { number } else { none }
  })

  whole else read_count(edit scanner)
}

fn read_hundreds(edit scanner: Scanner) -> Int? {
  count = try read_count(edit scanner)
  if not scanner.is_before(["hundred"]) { return count }
  _ = scanner.skip_space() and scanner.skip_words("hundred")

  // "Between two hundred and three hundred" has two numbers.
  rest = scanner.attempt(it => {
    if not skip_and(edit it) { return none }
    number = try read_tens(edit it)
    if ends_number(it) and not it.is_before(["hundred"]) { number } else { none }
  })

  100 * count + (rest else 0)
}

// The "a" of "a hundred" counts as one.
fn read_count(edit scanner: Scanner) -> Int? {
  article =
    scanner.attempt(it => if it.skip_words("a") and it.is_before(scales) { 1 } else { none })
  article else read_tens(edit scanner)
}

// This also takes "twenty five", with no hyphen.
fn read_tens(edit scanner: Scanner) -> Int? {
  number = try read_number(edit scanner)
  if number < 20 or number % 10 != 0 { return number }
  unit = scanner.attempt(it => {
    if not it.skip_space() { return none }
    found = try read_number(edit it)
    if 0 < found < 10 and ends_number(it) { found } else { none }
  })

  number + (unit else 0)
}

fn skip_and(edit scanner: Scanner) -> Bool {
  scanner.skip_space() and (not scanner.skip_words("and") or scanner.skip_space())
}

// The "two" of "a hundred two-bedroom flats" isn't part of the hundred.
fn ends_number(scanner: Scanner) -> Bool { not scanner.rest().starts_with("-") }

// Writes a number in words, or in digits if it's too large for them.
pub fn spell(number: Int) -> Text {
  match number {
    0..=19 => small[number]
    20..=99 if number % 10 == 0 => tens[number / 10 - 2]
    20..=99 => "{tens[number / 10 - 2]}-{small[number % 10]}"
    else => "{number}"
  }
}

// Reads "third" or "3rd".
pub fn read_ordinal(edit scanner: Scanner) -> Int? {
  if scanner.attempt(it => read_spelled_ordinal(edit it)) is some(place) { return place }
  start = copy scanner.at
  while scanner.is_at_digit() { scanner.at += 1 }
  number = try scanner.since(start).to_int()
  if number > 0 and scanner.skip_words(ordinal_ending(number)) { number } else { none }
}

fn read_spelled_ordinal(edit scanner: Scanner) -> Int? {
  if tens.find_where(word => scanner.skip_words("{word.trim_suffix("y")}ieth")) is some(index) {
    return 20 + 10 * index
  }

  ten = tens.find_where(word => scanner.skip("{word}-")).map(index => 20 + 10 * index) else 0
  ten + 1 + (try ordinals.find_where(word => scanner.skip_words(word)))
}

// A place past tenth is written in digits.
pub fn ordinal(number: Int, is_spelled: Bool = false) -> Text {
  if is_spelled and 1 <= number <= 10 { return ordinals[number - 1] }
  "{number}{ordinal_ending(number)}"
}

fn ordinal_ending(number: Int) -> Str {
  if number % 100 is 11..=13 { return "th" }
  match number % 10 {
    1 => "st"
    2 => "nd"
    3 => "rd"
    else => "th"
  }
}

test "each number reads back as it was spelled" (number: u8) {
  words = spell(number % 100)
  var scanner = Scanner(words)
  expect read_number(edit scanner) == Int(number % 100) and scanner.is_done()
}

expect [1, 2, 3, 11, 12, 21, 112].map(n => ordinal(n)).join(" ")
  == "1st 2nd 3rd 11th 12th 21st 112th"
