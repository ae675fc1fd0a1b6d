// A number whose own sentence rules its source out waits for the editor.
import test_tabs { css }
import ./testing/pages { copied_story, in_bulk, open_story, paste_revision, verdicts }
import ./testing/samples { towns }

with test_tabs

test "a repeat about another town waits, and she can confirm it by itself" {
  text = "Ashby had 412 cases.\n\nElmton had 412 cases.\n\nPictured: the clinic that saw all 412."
  tab = open_story(text, towns)
  tab.click("Confirm 1 clear match")
  expect verdicts(tab) == ["412: Holds", "412: Proposed", "412: Holds"]
  expect tab.has_text(css(".toast"), "Also confirmed 1 repeat.")
  paste_revision(tab, towns.replace("412", "430"))
  tab.click("Accept 2 corrections")
  expect tab.texts(css(".panel h2")) == ["1 claim hasn't been checked"]
  expect copied_story(tab) == text.replace("412", "430").replace("Elmton had 430", "Elmton had 412")
  tab.click("412: Proposed")
  tab.click("Confirm Ashby: Cases")
  expect verdicts(tab)[1] == "412: Broken"
}

test "a year that happens to match a cell is left as it is, and she can confirm it by itself" {
  text = "Ashby had 2,026 cases in 2026.\n\nIts clinic opened in May 2026."
  tab = in_bulk(text, towns.replace("412", "2026"), towns.replace("412", "2031"))
  expect copied_story(tab) == text.replace("2,026", "2,031")
  expect verdicts(tab) == ["2,031: Holds", "2026: Proposed", "2026: Proposed"]
  tab.click(css("#claim-1"))
  expect tab.texts(css(".guidance")) == ["One source matches, but this number may be a year."]
  tab.click("Confirm Ashby: Cases")
  expect verdicts(tab) == ["2,031: Holds", "2026: Broken", "2026: Proposed"]
}

const two_years = "Town,Cases 2025,Cases 2026\nAshby,305,412\nElmton,520,352\nOakham,77,91"

test "a figure that's put in another year isn't a clear match, and she can confirm it by itself" {
  tab = open_story("Ashby had 412 cases in 2025.", two_years)
  expect verdicts(tab) == ["412: Proposed"] and tab.count(css(".matches")) == 0
  tab.click("Settle 1 claim")
  expect tab.texts(css(".guidance"))
    == ["One source matches, but the story puts this figure in another year."]
  tab.click("Confirm Ashby: Cases 2026")
  expect verdicts(tab) == ["412: Holds"]
}

test "a year only belongs to the figure just before it" {
  text = each(
    "Ashby had 412 cases, against 305 in 2025.",
    "Ashby had 412 cases in 2026, up from 305 a year earlier.",
  )

  expect open_story(text, two_years).texts(css(".matches .prose")).filter(words => words != "up")
    == ["412", "305"]
}
