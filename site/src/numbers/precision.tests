fn tenths(hedge: Hedge, count: Int) -> Reading { Reading { hedge, count, step: Ratio(1, 10) } }

test "a figure holds for the values that round to it" {
  figure = tenths(:plain, 42)
  expect figure.holds(Ratio(415, 100)) and figure.holds(Ratio(4249, 1000))
  expect not figure.holds(Ratio(4149, 1000)) and not figure.holds(Ratio(425, 100))
}

test "a tie rounds away from zero, even where a float would miss it" {
  expect Reading { hedge: :plain, count: 268, step: Ratio(1, 100) }.holds(Ratio(2675, 1000))
  expect tenths(:plain, -42).holds(Ratio(-415, 100))
  expect not tenths(:plain, -41).holds(Ratio(-415, 100))
}

test "nearly stops short of its figure, and more than starts past it" {
  expect tenths(:nearly, 42).holds(Ratio(418, 100))
  expect not tenths(:nearly, 42).holds(Ratio(42, 10))
  expect not tenths(:more_than, 42).holds(Ratio(42, 10))
  expect tenths(:at_least, 42).holds(Ratio(42, 10))
}

test "a bound that's far from the value holds, but doesn't fit" {
  bound = tenths(:more_than, 42)
  expect bound.fits(Ratio(429, 100))
  expect bound.holds(Ratio.whole(9)) and not bound.fits(Ratio.whole(9))
}
