// The sum of chosen rows, as the editor meets it on the page.
import test_tabs { BrowserTab, css }
import ./testing/pages { choose_sum, copied_story, open_story, paste_revision, verdicts }
import ./testing/samples { cases }

with test_tabs

fn link_by_hand(text: Str, cells: Str) -> BrowserTab {
  tab = open_story(text, cells)
  tab.click(css("#claim-0"))
  tab.click("Link by hand")
  tab
}

fn outcome(tab: BrowserTab) -> List<Text> { tab.texts(css(".outcome > *")) }

test "a figure can be linked to the sum of two rows, and not of one" {
  tab = link_by_hand("The northern towns had 503 cases.", cases())
  choose_sum(tab, "Number", ["Ashby"], "Cases 2026")
  expect tab.is_disabled("Confirm this source")
  choose_sum(tab, "Number", ["Oakham"], "Cases 2026")
  expect outcome(tab) == ["Ashby + Oakham: Cases 2026", "503", "Would hold"]
  tab.click("Confirm this source")
  tab.reload()
  paste_revision(tab, cases(ashby: 380, elmton: 1))
  tab.click("503: Broken")
  expect tab.texts(css(".offer")) == ["471"] and tab.texts(css(".subject")) == ["380", "91"]
}

test "a sum can be a share's part, or both ends of a change" {
  tab = link_by_hand("The northern towns had 59%.", cases())
  choose_sum(tab, "Part", ["Ashby", "Oakham"], "Cases 2026")
  tab.type("Whole: row", "Total of all rows")
  expect outcome(tab)[..2] == ["Ashby + Oakham: share of all Cases 2026", "503 ÷ 855 = 58.83…%"]
  tab.type("Calculation", "A change or a difference")
  tab.type("From: column", "Cases 2025")
  choose_sum(tab, "To", ["Ashby", "Oakham"], "Cases 2026")
  expect outcome(tab)[..2] == ["Ashby + Oakham: Cases 2025 to Cases 2026", "377 → 503 = +33.42…%"]
}

test "a row that's marked as the total can't be chosen for a sum" {
  tab = open_story(
    "The northern towns had 503 cases.",
    "{cases()}\nEngland,897,855\nAverage,299,285",
  )
  tab.click("Yes, it's the total")
  tab.click(css("#claim-0"))
  tab.click("Link by hand")
  tab.type("Number: row", "Sum of chosen rows")
  tab.press_in("Number: rows to add", "down")
  expect tab.texts(css("[role=option]")) == ["Ashby", "Elmton", "Oakham"]
}

test "a sum can't be checked once one of its rows is marked as the total" {
  tab = link_by_hand("They had 1,267 cases.", "{cases()}\nEngland,897,855")
  choose_sum(tab, "Number", ["Ashby", "England"], "Cases 2026")
  tab.click("Confirm this source")
  tab.click("Yes, it's the total")
  expect verdicts(tab) == ["1,267: Can't be checked"]
}

const together = "Ashby and Oakham together had 503 cases in 2026, 59% of the total."

test "the sum of the rows that a sentence names is proposed, and corrected in bulk" {
  tab = open_story(together, cases())
  expect tab.texts(css(".matches span:last-child"))
    == ["Ashby + Oakham: Cases 2026", "Ashby + Oakham: share of all Cases 2026"]
  tab.click("Confirm 2 clear matches")
  paste_revision(tab, cases(ashby: 380))
  tab.click("Accept 2 corrections")
  expect copied_story(tab) == together.replace("503", "471").replace("59%", "57%")
}

test "a sum that no longer rose has a warning, and one that has lost a row can't be checked" {
  tab = open_story(together, cases())
  tab.click("Confirm 2 clear matches")
  paste_revision(tab, cases(ashby: 200))
  tab.click("503: Broken")
  expect tab.texts(css(".offer")) == ["291"]
  expect tab.has_text(
    css(".remedy"),
    "This number rose from the period before, and no longer does.",
  )
  for revised in [cases().replace("91", "*"), cases().replace("\nOakham,77,91", "")] {
    paste_revision(tab, revised)
    expect verdicts(tab) == ["503: Can't be checked", "59%: Can't be checked"]
  }
}
