// A story gives a month without the year that its table has.
import test_tabs { css }
import ./testing/pages { choices, finish_mark, open_story, paste_revision, verdicts }
import ./testing/samples { jobs }

with test_tabs

test "highest in March is offered March first, and is broken once March has been cut" {
  months = each(
    "January 2026,February 2026,March 2026,April 2026,May 2026",
    "Jan 2026,Feb 2026,Mar 2026,Apr 2026,May 2026",
    "Jan,Feb,Mar,Apr,May",
    "Jan-26,Feb-26,Mar-26,Apr-26,May-26",
    "2026 JAN,2026 FEB,2026 MAR,2026 APR,2026 MAY",
    "2026-01,2026-02,2026-03,2026-04,2026-05",
  )

  [_, _, march, _, may] = months.split(',').list() else panic("there are five")
  tab = open_story("Hiring was highest in March.", jobs(months: months))
  expect not tab.screen().contains("clear match")
  tab.click("highest: Choose a source")
  expect choices(tab)
    == ["{march}: Jobs added, from the top", "{may}: Unemployment rate, from the top"]
  tab.press("1")
  paste_revision(tab, jobs(months: months).replace("228000", "120000"))
  expect verdicts(tab) == ["highest: Broken"]
}

test "peaked in March is listed as unchecked, and it may slow isn't" {
  cells = each(jobs(), jobs(months: "January,February,March,April,May"))
  tab = open_story("Hiring peaked in March. It may slow.", cells)
  paste_revision(tab, cells.replace("228000", "120000").replace("139000", "158000"))
  expect tab.texts(css(".unchecked .prose")) == ["Hiring peaked in March."]
  tab.click(css(".unchecked button"))
  finish_mark(tab, "peaked", "peaked", "highest")
  expect choices(tab).map(title => title.replace(" 2026", ""))
    == ["March: Jobs added, from the top", "May: Unemployment rate, from the top"]
}

test "a month's abbreviation makes a date in a story, and names and orders a table's rows" {
  text = "Cases rose 25% between September and October. By Oct. 12, the clinic was full."
  cells = "Month,Cases\nNov 2026,450\nOct 2026,500\nSept 2026,400"
  tab = open_story(text, cells)
  expect verdicts(tab) == ["rose 25%: Proposed"]
  expect tab.texts(css(".matches span:last-child")) == ["Cases: Oct 2026 against Sept 2026"]
  tab.click("Confirm 1 clear match")
  paste_revision(tab, cells.replace("500", "360"))
  expect tab.texts(css(".proof ins")) == ["fell 10%"]
  expect tab.texts(css(".wrong-sentences .reason")) == ["This reverses a direction."]
  expect tab.count(css(".panel > header > button")) == 0
}
