// A number as a story writes it, such as "$4.20 million" or "twelve per cent". It keeps its
// precision and its style, so that another number can be written in the same way.
import big { power }
import ../numbers/precision { Hedge, Reading }
import ../numbers/ratio { Ratio }
import ./scanner { Scanner }
import ./spelling

const max_places = 24

pub type Unit = plain | percent | points | times

pub data Figure {
  // These are all of its digits, with its sign, so -4.20 has -420 and two places.
  digits: Int,
  places: Size = 0,
  // This is how many zeros a word such as "million" stands for.
  scale: Size = 0,
  unit: Unit = :plain,
  sign: Text = "",
  currency: Text = "",
  // This is all that follows the digits, as it was written.
  ending: Text = "",
  has_commas: Bool = false,
  is_spelled: Bool = false,
}

pub const currencies: List<Text> = ["$", "£", "€", "¥", "₹", "US$", "A$", "C$", "NZ$"]
const signs: List<Text> = ["-", "−", "–", "+"]

const scale_words: List<(Text, Size)> = [
  ("hundred", 2), ("thousand", 3), ("million", 6), ("billion", 9), ("trillion", 12),
]

// The digits and places of what can come before such a word.
const parts_of_scales: List<(Text, (Int, Size))> = [
  ("half a", (5, 1)),
  ("a quarter of a", (25, 2)),
  ("three-quarters of a", (75, 2)),
  ("three quarters of a", (75, 2)),
]

const scale_letters: List<(Text, Size)> = [
  ("k", 3), ("m", 6), ("mn", 6), ("b", 9), ("bn", 9), ("tn", 12),
]

const unit_words: List<(Text, Unit)> = [
  ("percentage points", :points), ("percentage point", :points), ("percentage-point", :points),
  ("percent", :percent), ("per cent", :percent), ("pct", :percent), ("times", :times),
  ("fold", :times),
]

pub fn Figure.whole_digits(self) -> Int { "{@digits.abs()}".size - @places }

// How many zeros a whole number ends in. Those may be exact, or may be rounding.
pub fn Figure.trailing_zeros(self) -> Size {
  if @places > 0 or @digits == 0 { return 0 }
  var zeros: Size = 0, rest = @digits
  while rest % 10 == 0 {
    zeros += 1
    rest /= 10
  }

  zeros
}

// What the figure asserts, if up to `rounded_zeros` of its last zeros are only rounding.
pub fn Figure.reading(self, hedge: Hedge, rounded_zeros: Size) -> Reading {
  // A step is one in the last digit that's written, unless zeros are said to be rounding.
  claim if rounded_zeros == 0 or @places > 0 {
    result.count == @digits and result.step.top.value() == power(10, @scale)
  }

  // No more zeros are taken as rounding than were said to be.
  claim result.step.top.value() <= power(10, @scale + rounded_zeros)

  claim result.hedge == hedge and result.step.bottom.value() == power(10, @places)

  // Rounding never changes the number that was written.
  claim result.count * result.step.top.value() == @digits * power(10, @scale)

  var zeros: Size = 0, count = @digits
  while zeros < rounded_zeros and @places == 0 and count != 0 and count % 10 == 0 {
    zeros += 1
    count /= 10
  }

  Reading { hedge, count, step: Ratio.decimal(1, @places, shift: @scale + zeros) }
}

pub fn Figure.text(self) -> Text {
  sign = match (@digits < 0, @sign[..]) {
    (true, "-") => "-"
    (true, "–") => "–"
    (true, _) => "−"
    (false, "+") => "+"
    else => ""
  }

  "{sign}{@currency}{@numeral()}{@ending}"
}

pub fn Figure.numeral(self) -> Text {
  if @is_spelled and @places == 0 { return spelling.spell(@digits.abs()) }
  all = "{@digits.abs()}".pad_start(@places + 1, fill: '0')
  (whole, part) = (all[..all.size - @places], all[all.size - @places..])
  grouped: Text = if @has_commas { whole.with_commas() } else { whole }
  if part.is_empty() { grouped } else { "{grouped}.{part}" }
}

pub fn read(edit scanner: Scanner) -> Figure? {
  var figure = try (scanner.attempt(it => read_digits(edit it)) else read_spelled(edit scanner))
  start = copy scanner.at
  figure.scale = scanner.attempt(it => read_scale(edit it)) else 0
  figure.unit = scanner.attempt(it => read_unit(edit it)) else :plain
  figure.ending = scanner.since(start)
  if scanner.is_at_word_character() { none } else { figure }
}

// Reads a text that's one figure and nothing more.
pub fn parse(text: Str) -> Figure? {
  var scanner = Scanner(text)
  figure = try read(edit scanner)
  if scanner.is_done() { figure } else { none }
}

fn read_spelled(edit scanner: Scanner) -> Figure? {
  part = scanner.attempt(it => {
    found = try it.read_entry(parts_of_scales)
    if it.is_before(scale_words.map(pair => pair.0)) { found } else { none }
  })

  if part is some((digits, places)) { return Figure { digits, places } }
  whole = try spelling.read_long_number(edit scanner)
  has_half = scanner.skip_words("-and-a-half")
    or (scanner.is_before(["and a half"])
      and scanner.skip_space()
      and scanner.skip_words("and a half"))
  if has_half {
    return Figure { digits: 10 * whole + 5, places: 1, is_spelled: true }
  }

  Figure { digits: whole, is_spelled: true }
}

fn read_digits(edit scanner: Scanner) -> Figure? {
  sign = read_one_of(edit scanner, signs)
  currency = read_one_of(edit scanner, currencies)
  start = copy scanner.at
  while scanner.is_at_digit() { scanner.at += 1 }
  if 0 < scanner.at - start <= 3 and scanner.text[start] != '0' {
    while is_at_group(scanner) { scanner.at += 4 }
  }

  whole = scanner.since(start)
  var part = ""
  if scanner.is_at_digit(ahead: 1) and scanner.skip(".") {
    point = copy scanner.at
    while scanner.is_at_digit() { scanner.at += 1 }
    part = scanner.since(point)
  }

  if part.size > max_places { return none }
  size = try "{whole.replace(",", "")}{part}".to_int()
  digits = if sign is "-" | "−" | "–" { -size } else { size }
  Figure { digits, places: part.size, sign, currency, has_commas: whole.has(',') }
}

// Whether a comma and exactly three digits come next.
fn is_at_group(scanner: Scanner) -> Bool {
  scanner.rest().starts_with(",")
    and [1, 2, 3].all(ahead => scanner.is_at_digit(ahead: ahead))
    and not scanner.is_at_digit(ahead: 4)
}

fn read_one_of(edit scanner: Scanner, choices: [Text]) -> Text {
  start = copy scanner.at
  _ = choices.any(choice => scanner.skip(choice))
  scanner.since(start)
}

fn read_scale(edit scanner: Scanner) -> Size? {
  if scanner.skip_space_or_hyphen() { return scanner.read_entry(scale_words) }
  scanner.read_entry(scale_letters)
}

fn read_unit(edit scanner: Scanner) -> Unit? {
  _ = scanner.skip_space_or_hyphen()
  if scanner.skip("%") { :percent } else { scanner.read_entry(unit_words) }
}
