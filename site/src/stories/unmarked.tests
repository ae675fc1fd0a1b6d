// A claim that isn't marked is never checked, and the page can give the all-clear in spite of it.
import ./checking { cases, verdicts }

test "a headline's verb is checked, though it has a capital" {
  expect verdicts("Cases Fell in Ashby", cases(188), cases(412)) == ["Fell: Broken"]
}

test "a total or a round figure that looks like a year is checked" {
  expect verdicts("There were 2050 cases.", cases(1607), cases(1500)) == ["2050: Broken"]
  expect verdicts("Ashby had nearly 2000.", cases(1960), cases(2100)) == ["nearly 2000: Broken"]
}
