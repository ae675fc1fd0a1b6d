import ../numbers/ratio { Ratio }
import ./wording

fn quantity(text: Str) -> Quantity {
  some(:quantity(found)) = wording.parse(text) else panic("{text} is a quantity")
  found
}

// The values from 0 to 400 that a phrase holds for, counted in hundredths if it's a multiple.
fn range(text: Str) -> (Int?, Int?) {
  found = quantity(text)
  bottom = if found.unit() == :times { 100 } else { 1 }
  held = List.filled_by(401, n => n).filter(n => found.reading(0).holds(Ratio(n, bottom)))
  (held.min(), held.max())
}

test "a phrase is written back as it was read" {
  text = each(
    "nearly half",
    "about a third",
    "two-thirds",
    "three quarters",
    "one-fifth",
    "an eighth",
    "one in five",
    "nine out of 10",
    "1 in 1,000",
    "more than doubled",
    "twice",
    "threefold",
    "halved",
    "rose 12%",
    "fell by nearly a third",
    "an 8% rise",
    "a drop of 412",
    "up to 40",
    "rose by up to 12%",
    "rose up to 12%",
    "up 3 percentage points",
    "12% higher",
    "an 11,000 increase",
    "a 110% jump",
  )

  expect quantity(text).text() == text
}

test "each phrase has its range" {
  expect range("half") == (48, 52)
  expect range("about half") == (45, 54)
  expect range("nearly half") == (45, 49)
  expect range("more than half") == (51, 400)
  expect range("a third") == (30, 36)
  expect range("one in five") == (18, 21)
  expect range("doubled") == (190, 209)
  expect range("nearly doubled") == (175, 199)
  expect range("more than halved") == (51, 400)
  expect range("up to 40") == (0, 40)
}

test "a phrase knows which way it says something moved" {
  expect quantity("fell by nearly a third").direction() == :down
  expect quantity("halved").direction() == :down
  expect quantity("12% higher").direction() == :up
  expect quantity("up to 40").direction() is none
}

test "turning a phrase round changes its word and its article" {
  expect quantity("an increase of 12%").toward(:down).text() == "a decrease of 12%"
  expect quantity("plunged 40%").toward(:up).text() == "increased 40%"
}
