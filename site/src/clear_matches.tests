// A rank that its sentence doesn't name is left to the editor.
import test_tabs { css }
import ./testing/pages { mark, open_story, verdicts }
import ./testing/samples { cases }

with test_tabs

const false_rank = "Elmton had the highest count in 2026."

test "confirming in bulk leaves it, and she can confirm it by itself" {
  tab = open_story("Ashby had 412. {false_rank}", cases())
  tab.click("Confirm 1 clear match")
  expect verdicts(tab) == ["412: Holds", "highest: Proposed"]
  expect tab.has_text(css(".guidance"), "the story doesn't name it here")
  tab.click("Confirm Elmton: Cases 2025, from the top")
  expect verdicts(tab) == ["412: Holds", "highest: Holds"]
}

test "marked words are held to the same rule" {
  (year, is_clear) = each((2025, true), (2026, false))
  tab = open_story("Elmton led in {year}.", cases())
  mark(tab, "led", "led", "highest")
  expect verdicts(tab) == ["led: Proposed"]
  expect tab.is_visible("Confirm 1 clear match") == is_clear
}
