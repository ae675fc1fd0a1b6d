// Words that put a number on one side of a figure.
import ../testing/checking { corrected, linked, reviewed, verdicts }
import ../testing/samples { cases, one_of }
import ./review { Item }

fn rates(ashby: Str) -> Text {
  "Town,Rate 2025 (%),Rate 2026 (%)\nAshby,5.2,{ashby}\nElmton,20,30"
}

test "a rate that fell below 5% is broken when it's revised to 5.1%" {
  text = "Ashby's rate fell below 5%."
  expect verdicts(text, rates("4.97"), rates("5.1")) == ["fell: Holds", "below 5%: Broken"]
  expect corrected(text, rates("4.97"), rates("5.1")) == "Ashby's rate fell below 6%."
}

// Ashby had 300 cases. Each "#" is 400 if they went up to 412, and 200 if they went down to 188.
// The words have to be called broken just when the revised number isn't on their side of that.
fn check_verdict(words: Str, has_risen: Bool, revised: Int, is_true_of: fn(Int) -> Bool) -> Item {
  (original, figure) = if has_risen { (cases(), 400) } else { (cases(ashby: 188), 200) }
  text = "Ashby's cases {words.replace("#", "{figure}")}."
  last =
    reviewed(linked(text, original), original, cases(ashby: revised)).last() else panic("no claim")
  expect if is_true_of(figure) { last.status is :holds | :loose } else { last.status == :broken }
  last
}

// Where the sentence needs its words, a correction only puts in a number of which they're true.
fn check_bound(words: Str, has_risen: Bool, revised: Int, is_true_of: fn(Int) -> Bool) {
  last = check_verdict(words, has_risen, revised, is_true_of)
  figure = if has_risen { 400 } else { 200 }
  for offered in last.corrections {
    number = offered.bytes.filter(byte => byte.is_digit()).utf8_lossy().to_int() else 0
    expect offered == last.words.replace("{figure}", "{number}") and is_true_of(number)
  }
}

const rises: List<Text> = ["rose", "have climbed", "jumped", "are rising", "went up", "saw a rise"]

const falls: List<Text> = [
  "fell", "have dropped", "dipped", "are falling", "went down", "saw a fall",
]

test "a number that moved past a figure is judged by where it ended up" (verb: u8, count: u16) {
  revised = 100 + Int(count % 400)
  check_bound("{one_of(rises, verb)} above #", true, revised, figure => revised > figure)
  for side in ["below", "under", "well under"] {
    check_bound("{one_of(falls, verb)} {side} #", false, revised, figure => revised < figure)
  }
}

test "spending that topped $4 million is broken when it's revised to $3.6 million" {
  (text, original) = ("Ashby's spending topped $4 million.", "Town,Spent ($)\nAshby,4200000\nElm,9")
  revised = original.replace("4200000", "3600000")
  expect verdicts(text, original, revised) == ["topped $4 million: Broken"]
  expect corrected(text, original, revised) == "Ashby's spending topped $3 million."
}

const over: List<Text> = ["topped", "tops", "exceeded", "exceeds", "surpassed", "rose higher than"]

const not_under: List<Text> = [
  "# or more", "# or higher", "# or above", "#-plus", "#+", "upwards of #", "not less than #",
  "not fewer than #", "no lower than #",
]

const not_over: List<Text> = [
  "# or fewer", "# or less", "# or lower", "# or below", "not more than #", "no higher than #",
  "no greater than #",
]

test "a bound is broken just when the number is on its other side, whatever its words" (
  pick: u8,
  step: i8,
) {
  (high, low) = (400 + Int(step) % 60, 200 + Int(step) % 60)
  check_bound("{one_of(over, pick)} #", true, high, figure => high > figure)
  check_bound("fell lower than #", false, low, figure => low < figure)
  _ = check_verdict("were greater than #", true, high, figure => high > figure)
  _ = check_verdict("were {one_of(not_under, pick)}", true, high, figure => high >= figure)
  _ = check_verdict("were {one_of(not_over, pick)}", false, low, figure => low <= figure)
}
