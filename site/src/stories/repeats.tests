import ./story { Mark }

fn are_repeats(one: Str, other: Str) -> Bool {
  expect wording.parse(one) is not none and wording.parse(other) is not none
  repeatable(Claim { words: one }) is some(first)
    and repeatable(Claim { words: other }) is some(second)
    and second.repeats(first)
}

// Each line has spellings of one figure, and no two lines have the same one.
const spellings = """
  48% | 48 percent | 48 per cent | forty-eight percent | 48.0% | up 48% | a 48% rise
  about 48 percent | About 48% | around 48% | roughly 48 pct
  nearly 48% | almost 48 percent
  48 percentage points
  48.1%
  4.8%
  -48% | −48 percent
  Nearly half | nearly half | almost one-half | nearly 50%
  half | 50% | one in two | five in 10 | halved
  a third | one-third | one in three
  33%
  doubled | twice | twofold | 2 times
  2%
  412 | four hundred and twelve | 0.412 thousand | rose by 412
  $412
  £412
  412%
  at least 412 | 412 or more | 412+
  more than 412 | over 412 | topped 412
  4.2 million | 4,200,000 | 4.20 million | 4.2m | 4200000
  4.2 billion | 4.2bn
  4.2 | 4.20
  $48
  100 | one hundred
  -100
  99.5
  2 million | two million
  """

test "two figures are repeats if they're spellings of one number, unit and hedge, and only then" {
  groups = spellings.lines().map(line => line.split_text(" | ").list())
  for at, group in groups {
    for other_at, other_group in groups {
      for one in group {
        for other in other_group {
          expect (one, other, are_repeats(one, other)) == (one, other, at == other_at)
        }
      }
    }
  }
}

test "a whole number with no unit has repeats from 100 up" {
  for number in -120..=120 {
    expect are_repeats("{number}", "{number}") == (number.abs() >= 100)
  }
}

test "a small count, a rank and a direction have no repeats" {
  words = each("ninety-one", "91.0", "about 90", "rose by 14", "highest", "third-largest", "fell")
  expect not are_repeats(words, words)
}

test "marked words have no repeats, even if they're a figure" {
  expect repeatable(Claim { words: "412", mark: Mark { meaning: "412" } }) is none
}
