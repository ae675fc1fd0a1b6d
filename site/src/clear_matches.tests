// Which claims are confirmed in bulk, and which are left to the editor.
import test_tabs { css }
import ./testing/pages { copied_story, in_bulk, mark, open_story, verdicts }
import ./testing/samples { cases, towns }

with test_tabs

const false_rank = "Elmton had the highest count in 2026."

test "a rank that its sentence doesn't name isn't confirmed in bulk, and she can confirm it" {
  tab = open_story("Ashby had 412. {false_rank}", cases())
  tab.click("Confirm 1 clear match")
  expect verdicts(tab) == ["412: Holds", "highest: Proposed"]
  expect tab.has_text(css(".guidance"), "the story doesn't name it here")
  tab.click("Confirm Elmton: Cases 2025, from the top")
  expect verdicts(tab) == ["412: Holds", "highest: Holds"]
}

test "marked words are held to the same rule" {
  (year, is_clear) = each((2025, true), (2026, false))
  tab = open_story("Elmton led in {year}.", cases())
  mark(tab, "led", "led", "highest")
  expect verdicts(tab) == ["led: Proposed"]
  expect tab.is_visible("Confirm 1 clear match") == is_clear
}

test "a year that happens to match a cell is left as it is, and she can confirm it by itself" {
  text = "Ashby had 2,026 cases in 2026.\n\nIts clinic opened in May 2026."
  tab = in_bulk(text, towns.replace("412", "2026"), towns.replace("412", "2031"))
  expect copied_story(tab) == text.replace("2,026", "2,031")
  expect verdicts(tab) == ["2,031: Holds", "2026: Proposed", "2026: Proposed"]
  tab.click(css("#claim-1"))
  expect tab.texts(css(".guidance")) == ["One source matches, but this number may be a year."]
  tab.click("Confirm Ashby: Cases")
  expect verdicts(tab) == ["2,031: Holds", "2026: Broken", "2026: Proposed"]
}

const two_years = "Town,Cases 2025,Cases 2026\nAshby,305,412\nElmton,520,352\nOakham,77,91"

test "a figure that's put in another year isn't a clear match, and she can confirm it by itself" {
  tab = open_story("Ashby had 412 cases in 2025.", two_years)
  expect verdicts(tab) == ["412: Proposed"] and tab.count(css(".matches")) == 0
  tab.click("Settle 1 claim")
  expect tab.texts(css(".guidance"))
    == ["One source matches, but the story puts this figure in another year."]
  tab.click("Confirm Ashby: Cases 2026")
  expect verdicts(tab) == ["412: Holds"]
}

test "a year only belongs to the figure just before it" {
  text = each(
    "Ashby had 412 cases, against 305 in 2025.",
    "Ashby had 412 cases in 2026, up from 305 a year earlier.",
  )

  expect open_story(text, two_years).texts(css(".matches .prose")).filter(words => words != "up")
    == ["412", "305"]
}

test "a figure that's exact for one cell and rounded for another waits for the editor" {
  tab = open_story(
    "Ash has 12,000 homes.",
    "Town,Homes 2025,Homes 2026\nAsh,12000,12040\nElm,70,90",
  )
  expect verdicts(tab) == ["12,000: Choose a source"]
  tab.click("12,000: Choose a source")
  expect tab.texts(css(".choice b"))[..2] == ["Ash: Homes 2025", "Ash: Homes 2026"]
}

// Ward 7 has 777 cases, and those of the last ward rose by this many.
fn wards(count: Int, last_rise: Int) -> Text {
  others = List.filled_by(count - 2, n => "Ward {n + 8},3,3").join("\n")
  "Ward,2025,2026\nWard 7,900,777\n{others}\nLast,1,{1 + last_rise}"
}

test "a calculation in a row that isn't named is a second source, past the hundredth row too" {
  expect verdicts(open_story("Ward 7 had 777.", wards(150, 777))) == ["777: Choose a source"]
}

test "a sole source is confirmed in bulk if the whole table was searched" {
  tab = open_story("Ward 7 had 777.", wards(5000, 5))
  tab.click("Confirm 1 clear match")
  expect verdicts(tab) == ["777: Holds"]
}

test "in a table that's too long to search in full, a figure's one match waits for the editor" {
  tab = open_story("Ward 7 had 777.", wards(5001, 777))
  expect tab.count(css(".matches")) == 0
  tab.click("Settle 1 claim")
  expect tab.has_text(css(".guidance"), "there may be others")
  tab.press("1")
  expect verdicts(tab) == ["777: Holds"]
}
