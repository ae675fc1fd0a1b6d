// Cells that a revision blanks or suppresses, as the editor meets them on the page.
import test_tabs { css }
import ./pages { cases, link_story, paste_revision, verdicts }

with test_tabs

const story = "There were 855 cases in 2026. Ashby had the highest count in 2026, 412."

test "a blanked cell stops a total and a rank, and their panels name its row" {
  tab = link_story(story, cases())
  paste_revision(tab, cases().replace("91", each("*", "", "<5")))
  expect verdicts(tab) == ["855: Can't be checked", "highest: Can't be checked", "412: Holds"]
  for index in 0..2 {
    tab.click(css("#claim-{index}"))
    expect tab.texts(css(".gaps")) == ["It can't be checked without a number for Oakham."]
    expect tab.count(css(".offer")) == 0
  }
}

test "a cell that was always blank is skipped, and the panel says so" {
  cells = cases().replace("91", "*")
  tab = link_story(story.replace("855", "764"), cells)
  paste_revision(tab, cells)
  expect verdicts(tab) == ["764: Holds", "highest: Holds", "412: Holds"]
  tab.click("764: Holds")
  expect tab.texts(css(".gaps")) == ["Left out for want of a number: Oakham."]
}
