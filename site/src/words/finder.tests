fn found(sentence: Str, hints: Hints = Hints {}) -> List<Text> {
  find(sentence, hints).map(span => "{span.of(sentence)}")
}

test "figures and phrases are found with the words that belong to them" {
  expect found("Nearly half of the 4,210 filings, up 12%, cost $3.1 million.")
    == ["Nearly half", "4,210", "up 12%", "$3.1 million"]

  expect found("Rents more than doubled, and fell by a third in the second-highest area.")
    == ["more than doubled", "fell by a third", "second-highest"]

  expect found("It rose from 300 to 412, an 8 per cent rise, the steepest fall, ranked 3rd.")
    == ["rose", "300", "412", "an 8 per cent rise", "steepest fall", "ranked 3rd"]

  expect found("One in five got twice as much, or 10-15% of half a million.")
    == ["One in five", "twice", "10", "15%", "half a million"]
}

test "dates, times, ages, codes and idioms aren't claims" {
  sentence = each(
    "On March 3, 2025, or 12 May, or Jan. 9, in 2025-26 and 2019–20.",
    "A 24-year-old with COVID-19 left the A40 at 10:30 or 9 a.m. on 3/4/2026.",
    "For a third year, in the first half of it, no one got a double bed twice.",
    "It is No. 1, and one of the highest.",
    "Most people, at least, like Rose in the 1990s.",
  )

  expect found(sentence).is_empty()
}

test "a word isn't taken for a direction where it isn't one" {
  expect found("They made up 40% of it.") == ["40%"]
  expect found("It rose over three years.") == ["rose", "over three"]
}

test "a level that was reached is a claim apart from its verb" {
  expect found("It fell below 5%, rose just above 9, and fell by under 3% or rose over 4%.")
    == ["fell", "below 5%", "rose", "just above 9", "fell by under 3%", "rose over 4%"]
}

test "a bound after a figure is part of it, unless it begins the next" {
  expect found("It had 400 or more, 9+ and 2+3, or 412 or more than 40%, or 5 or over 3%.")
    == ["400 or more", "9+", "2", "3", "412", "more than 40%", "5", "over 3%"]
}

test "words that begin another number aren't part of the one before" {
  expect found("Between two hundred and three hundred, or two thousand and five thousand.")
    == ["two hundred", "three hundred", "two thousand", "five thousand"]

  expect found("A hundred two-bedroom flats house twenty five-year-olds.")
    == ["A hundred", "two", "twenty"]
  expect found("A quarter of a million had a quarter of it.")
    == ["A quarter of a million", "a quarter"]
}

test "up to is only part of a figure where it's a ceiling" {
  expect found("Waits of up to 18 weeks rose by up to 12%, a rise of\nup to 3.")
    == ["up to 18", "rose by up to 12%", "a rise of\nup to 3"]

  expect found("Up to 18 had an up to 12% rise, with stand-by up to 3.") == ["18", "12% rise", "3"]
  expect found("It was open up to 3 March, and up to 2025.").is_empty()
}

test "up and down are claims before from, and before to after a verb of motion" {
  expect found("Down from 9, it crept up to 12 in 2026–up from 3.")
    == ["Down", "9", "up", "12", "up", "3"]

  expect found("It went up 13 percent to 9, and down by 50 from 70.")
    == ["up 13 percent", "9", "down by 50", "70"]

  expect found("The runner-up from Ash had a setup from Elm, and went down the hill.").is_empty()
  expect found("They add up to 855, are down to 3, and forgo up to 5.") == ["855", "3", "5"]
}

test "a number that looks like a year is a claim if the table has it" {
  expect found("There were 1987 cases in 2025.", hints: Hints { numbers: Set.of([1987]) })
    == ["1987"]
}

test "whatever is found can be read by itself" (picks: List<u8>) {
  words = [
    "a", "an", "nearly", "half", "third", "of", "rose", "by", "up", "to", "8", "1,204", "-", "%",
    "£", "million", "in", "one", "ten", "joint", "highest", "fall", "ranked", "times", "é", "\n",
    ".", "",
  ]

  sentence =
    picks.map(pick => "{words[pick % words.size]}{if pick < 200 { " " } else { "" }}").join("")
  for claim_words in found(sentence) { expect wording.parse(claim_words) is not none }
}

test "any text can be searched" (text: Text) {
  for span in sentences.sentences(text) { _ = found(span.of(text)) }
}

test "a wording is written with the capitals of the words that it replaces" {
  said = wording.parse("rose 12%") else panic("that's a claim")
  expect said.text(replacing: "Fell 3%") == "Rose 12%"
  expect said.text(replacing: "FELL 3%") == "ROSE 12%"
  expect said.text(replacing: "US$4") == "rose 12%"
  expect (wording.parse("more than doubled") else panic("so is that")).text(
    replacing: "Nearly Doubled"
  ) == "More Than Doubled"
}

test "a number that's part of a row's name isn't a claim" {
  hints = Hints { labels: Set.of(["ward 3"].map(label => "{label}")) }
  expect found("Ward 3 had 3, and came second.", hints: hints) == ["3", "came second"]
}

test "a day isn't a claim beside a month, if that's written as a news story would" {
  (written, claim_count) =
    each(("March July Jan Feb Aug Sept Oct Nov Dec", 0), ("Mar Apr Jun Jul Sep", 1))
  for month in written.words() {
    for date in ["{month} 12", "{month}. 12", "12 {month}"] {
      expect find("It shut on {date}", Hints {}).size == claim_count
    }
  }
}
