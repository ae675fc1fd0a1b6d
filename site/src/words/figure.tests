fn figure(text: Str) -> Figure { parse(text) else panic("{text} is a figure") }

fn holds(text: Str, top: Int, bottom: Int = 1, rounded_zeros: Size = 0) -> Bool {
  figure(text).reading(:plain, rounded_zeros).holds(Ratio(top, bottom))
}

test "a figure is written back as it was read" {
  text = each(
    "7",
    "1,204",
    "1204",
    "0.50",
    "$4.2 million",
    "£3bn",
    "€12k",
    "US$1,000.25",
    "12%",
    "12 %",
    "4.5 per cent",
    "3 percentage points",
    "-3.5",
    "−$20",
    "+4%",
    "forty-two",
    "three times",
  )

  expect figure(text).text() == text
}

test "these aren't figures" {
  expect parse(each("", "$", "1,20", "1,2345", "1234,567", "4x4", "3rd", "someone", "1.")) is none
  expect parse("99999999999999999999") is none
}

test "the last digit that's written sets the precision" {
  expect holds("4.2 million", 4_249_999) and not holds("4.2 million", 4_250_000)
  expect holds("4.20 million", 4_204_999) and not holds("4.20 million", 4_205_000)
  expect holds("12%", 1249, bottom: 100) and not holds("12.0%", 1206, bottom: 100)
  expect holds("two million", 2_400_000) and holds("half a million", 460_000)
}

test "zeros at the end count, unless they're said to be rounding" {
  expect not holds("12,000", 12_001)
  expect holds("12,000", 12_049, rounded_zeros: 2) and not holds("12,000", 12_050, rounded_zeros: 2)
  expect not holds("12,400", 12_450, rounded_zeros: 3)
  expect not holds("12.0", 121, bottom: 10, rounded_zeros: 1)
}

test "any number reads back" (digits: i32, places: u8, has_commas: Bool) {
  written = Figure { digits, places: places % 6, has_commas }
  back = figure(written.text())
  expect (back.digits, back.places) == (written.digits, written.places)
}
