// How a claim's possible sources are listed.
import test_tabs { css }
import ../testing/pages { choices, open_example, open_story, verdicts }
import ../testing/samples { cases }

with test_tabs

test "a proposal shows its arithmetic" {
  tab = open_example()
  tab.click("Nearly half: Choose a source")
  expect tab.texts(css(".choice small"))[0] == "1,759 ÷ 3,727 = 47.19…%"
}

test "a long list of sources is folded, and can be opened" {
  tab = open_story(
    "It was 70.",
    "Ward,N\n{List.filled_by(7, n => "Ward {n},70").join("\n")}\nLast,1",
  )
  tab.click("70: Choose a source")
  expect tab.count(css(".choice")) == 5
  tab.click("Show all 7")
  expect tab.count(css(".choice")) == 7
}

const elmton_fall = "Elmton: Cases 2025 to Cases 2026"
const total_fall = "All rows: Cases 2025 to Cases 2026"

test "a town that a direction's sentence names is listed first, and isn't confirmed in bulk" {
  tab = open_story("Cases fell in Elmton. Ashby had 412.", cases())
  tab.click("Confirm 1 clear match")
  expect verdicts(tab) == ["fell: Choose a source", "412: Holds"]
  expect choices(tab) == [elmton_fall, total_fall]
}

test "the total is listed first if the sentence names the row that's marked as the total" {
  tab = open_story("Cases fell in England and in Elmton.", "{cases()}\nEngland,897,855")
  tab.click("Yes, it's the total")
  tab.click("fell: Choose a source")
  expect choices(tab) == [total_fall, elmton_fall]
}

test "a sole source that isn't a clear match is given one reason, the first that applies" {
  (text, more_rows, reason) = each(
    (
      "Ashby had 1987 cases in 2025.",
      "\nElmton,77,91",
      "there may be others. This table is too large to search in full, or two of its rows or columns have one name.",
    ),
    ("Ashby had 1987 cases in 2025.", "", "this number may be a year."),
    ("Elmton had 1,987 cases in 2025.", "", "the story puts this figure in another year."),
    ("Elmton had 1,987 cases.", "", "the story doesn't name it here, so that may be chance."),
  )

  tab = open_story(text, "Town,Cases 2025,Cases 2026\nAshby,305,1987\nElmton,520,352{more_rows}")
  expect tab.count(css(".matches")) == 0
  tab.click(css("#claim-0"))
  expect choices(tab) == ["Ashby: Cases 2026"]
  expect tab.texts(css(".guidance")) == ["One source matches, but {reason}"]
}
