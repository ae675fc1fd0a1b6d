// A claim has to take in the whole of the number that was written.
import ../numbers/ratio { Ratio }
import ../testing/checking { corrected, verdicts }
import ../testing/samples { homes, one_of }
import ../words/finder
import ../words/wording { Wording }

test "two hundred and forty is one figure, and is judged to its last digit" {
  text = "Two hundred and forty homes are in Ashby."
  expect verdicts(text, homes(240, oakham: 9000), homes(160, oakham: 9000))
    == ["Two hundred and forty: Broken"]
  expect corrected(text, homes(240, oakham: 9000), homes(310, oakham: 9000))
    == "310 homes are in Ashby."
}

// The sentence has to have these claims, and no others.
fn claims_in(sentence: Str, wanted: [Text]) -> List<Wording> {
  found = finder.find(sentence, finder.Hints {}).map(span => "{span.of(sentence)}")
  expect found == wanted.list()
  found.map(words => wording.parse(words) else panic("it was found"))
}

fn is_worth(said: Wording, number: Ratio) -> Bool {
  :quantity(amount) = said else return false
  reading = amount.reading(0)
  reading.step.times(reading.count).compare(number) == 0
}

const ones = "- one two three four five six seven eight nine ten eleven twelve thirteen fourteen fifteen sixteen seventeen eighteen nineteen"
const tens = "- - twenty thirty forty fifty sixty seventy eighty ninety"

fn word(list: Str, at: Int) -> Text { list.words().list()[at] }

data Habit { says_and: Bool, has_hyphens: Bool }

fn Habit.spell(self, number: Int) -> Text {
  if number < 20 { return word(ones, number) }
  (unit, head) = if number >= 1000 {
    (1000, "{@spell(number / 1000)} thousand")
  } else if number >= 100 {
    (100, "{@spell(number / 100)} hundred")
  } else {
    (10, word(tens, number / 10))
  }

  rest = number % unit
  if rest == 0 { return head }
  joint = if unit == 10 and @has_hyphens {
    "-"
  } else if unit > 10 and rest < 100 and @says_and {
    " and "
  } else {
    " "
  }

  "{head}{joint}{@spell(rest)}"
}

test "a number in words is one claim, and is worth that number" (
  drawn: u32,
  zeros: u8,
  habit: Habit,
) {
  number = (2 + Int(drawn) % 999_998) / 10.pow(zeros % 3) * 10.pow(zeros % 3)
  if number < 2 { return }
  words = habit.spell(number)
  expect is_worth(claims_in("Ashby had {words} homes.", [words])[0], Ratio.whole(number))
}

test "a half is part of the number before it" (count: u8, has_hyphens: Bool) {
  whole = 1 + Int(count % 19)
  (ending, scale) = each(("", 1), (" times", 1), (" percent", 1), (" million", 1_000_000))
  words =
    "{"{word(ones, whole)} and a half".replace(" ", if has_hyphens { "-" } else { " " })}{ending}"
  expect is_worth(claims_in("It was {words}.", [words])[0], Ratio((2 * whole + 1) * scale, 2))
}

test "a dash is a minus sign before a number, and not between two" (dash: u8, low: u8, high: u8) {
  mark = one_of(["-", "–"], dash)
  unit = each("", "%", " percent")
  (first, second) = ("{low}{unit}", "{high}{unit}")
  expect is_worth(claims_in("It was {mark}{first}.", ["{mark}{first}"])[0], Ratio.whole(-Int(low)))
  expect is_worth(
    claims_in("It was {low}%{mark}{second}.", ["{low}%", second])[1],
    Ratio.whole(high),
  )
}

const first_places = "- first second third fourth fifth sixth seventh eighth ninth tenth eleventh twelfth thirteenth fourteenth fifteenth sixteenth seventeenth eighteenth nineteenth"

test "a place in words is part of its rank" {
  (place, joint) = (each(2..100), each(" ", "-"))
  ordinal = if place < 20 {
    word(first_places, place)
  } else if place % 10 == 0 {
    "{word(tens, place / 10).trim_suffix("y")}ieth"
  } else {
    "{word(tens, place / 10)}-{word(first_places, place % 10)}"
  }

  words = "{ordinal}{joint}highest"
  expect claims_in("It was the {words}.", [words])[0] is :rank(said) and said.place == place
}
