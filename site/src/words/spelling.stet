// Numbers in words, from zero to ninety-nine, and ordinals.
import ./scanner { Scanner }

const small: List<Text> = [
  "zero", "one", "two", "three", "four", "five", "six", "seven", "eight", "nine", "ten", "eleven",
  "twelve", "thirteen", "fourteen", "fifteen", "sixteen", "seventeen", "eighteen", "nineteen",
]

const tens: List<Text> = [
  "twenty", "thirty", "forty", "fifty", "sixty", "seventy", "eighty", "ninety",
]

const ordinals: List<Text> = [
  "first", "second", "third", "fourth", "fifth", "sixth", "seventh", "eighth", "ninth", "tenth",
]

pub fn read_number(edit scanner: Scanner) -> Int? {
  if small.find_where(word => scanner.skip_words(word)) is some(number) { return number }
  ten = 20 + 10 * (try tens.find_where(word => scanner.skip_words(word)))
  unit = scanner.attempt(it => {
    if not it.skip("-") { return none }
    small[..10].find_where(word => it.skip_words(word))
  })

  ten + (unit else 0)
}

// Writes a number in words, or in digits if it's too large for them.
pub fn spell(number: Int) -> Text {
  match number {
    0..=19 => small[number]
    20..=99 if number % 10 == 0 => tens[number / 10 - 2]
    20..=99 => "{tens[number / 10 - 2]}-{small[number % 10]}"
    else => "{number}"
  }
}

// Reads "third" or "3rd".
pub fn read_ordinal(edit scanner: Scanner) -> Int? {
  if ordinals.find_where(word => scanner.skip_words(word)) is some(index) { return index + 1 }
  start = copy scanner.at
  while scanner.is_at_digit() { scanner.at += 1 }
  number = try scanner.since(start).to_int()
  if number > 0 and scanner.skip_words(ordinal_ending(number)) { number } else { none }
}

pub fn ordinal(number: Int, is_spelled: Bool = false) -> Text {
  if is_spelled and 1 <= number <= ordinals.size { return ordinals[number - 1] }
  "{number}{ordinal_ending(number)}"
}

fn ordinal_ending(number: Int) -> Str {
  if number % 100 is 11..=13 { return "th" }
  match number % 10 {
    1 => "st"
    2 => "nd"
    3 => "rd"
    else => "th"
  }
}

test "each number reads back as it was spelled" (number: u8) {
  words = spell(number % 100)
  var scanner = Scanner(words)
  expect read_number(edit scanner) == Int(number % 100) and scanner.is_done()
}

expect [1, 2, 3, 11, 12, 21, 112].map(n => ordinal(n)).join(" ")
  == "1st 2nd 3rd 11th 12th 21st 112th"
