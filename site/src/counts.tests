// A count of the rows on one side of a number, as the editor meets it on the page.
import test_tabs { BrowserTab, css }
import ./testing/pages { open_story, paste_revision, verdicts }
import ./testing/samples { cases }

with test_tabs

fn start_count(side: Str, limit: Str) -> BrowserTab {
  tab = open_story("Two towns had more than 350 cases.", cases())
  tab.click(css("#claim-1"))
  tab.click("Not from the table")
  tab.click("Link by hand")
  tab.type("Calculation", "A count of rows")
  tab.type("Count: column", "Cases 2026")
  tab.type("Rows that are", side)
  tab.type("This number", limit)
  tab
}

test "a count of rows holds, is corrected or can't be checked, as the table is revised" {
  tab = start_count("more than", "350")
  expect tab.texts(css(".outcome > *"))
    == ["Rows with more than 350 in Cases 2026", "2", "Would hold"]
  tab.click("Confirm this source")
  tab.reload()
  paste_revision(tab, "{cases()}\nTotal,897,855")
  expect verdicts(tab) == ["Two: Holds", "more than 350: Not from the table"]

  paste_revision(tab, cases(oakham: 351))
  tab.click("Two: Broken")
  expect tab.texts(css(".offer")) == ["Three"] and tab.count(css(".remedy .alert")) == 0

  paste_revision(tab, cases(elmton: 350))
  tab.click("Two: Broken")
  expect tab.texts(css(".offer")) == ["One"]
  expect tab.has_text(css(".remedy"), "This changes a count to or from one.")

  paste_revision(tab, cases().replace("91", "*"))
  tab.click("Two: Can't be checked")
  expect tab.texts(css(".gaps")) == ["It can't be checked without a number for Oakham."]
}

test "a count of at least a number takes in a row that's level with it" {
  tab = start_count("at least", "350")
  tab.click("Confirm this source")
  paste_revision(tab, cases(elmton: 350))
  expect verdicts(tab)[0] == "Two: Holds"
}

test "a count needs a number to compare with" {
  tab = start_count("at most", "lots")
  expect tab.is_disabled("Confirm this source")
  tab.type("This number", " 0.3525 thousand ")
  expect tab.texts(css(".outcome > *"))
    == ["Rows with at most 352.5 in Cases 2026", "2", "Would hold"]
}
