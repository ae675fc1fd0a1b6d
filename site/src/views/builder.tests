import test_tabs { css }
import ../testing/pages { chosen, open_story, progress }

with test_tabs

const two_years = "Town,2025,2026\nAsh,200,410\nElm,400,352\nOak,150,168"

test "a figure that was mistyped can be linked by hand, and is broken at once" {
  tab = open_story("Elm had 325.", two_years)
  tab.click("325: No source found")
  tab.click("Link by hand")
  tab.type("Number: row", "Elm")
  tab.type("Number: column", "2026")
  expect tab.texts(css(".outcome > *")) == ["Elm: 2026", "352", "Would be broken"]
  tab.click("Confirm this source")
  expect chosen(tab) == ["“325”", "Broken"] and tab.texts(css(".offer")) == ["352"]
}

test "a share of any two numbers can be made" {
  tab = open_story("It came to 22%.", two_years)
  tab.click(css("#claim-0"))
  tab.click("Link by hand")
  tab.type("Part: row", "Oak")
  tab.type("Part: column", "2026")
  tab.type("Whole: row", "Total of all rows")
  tab.type("Whole: column", "2025")
  expect tab.texts(css(".outcome span")) == ["168 ÷ 750 = 22.4%", "Would hold"]
}

test "a bare percentage for a fall is understood as one" {
  tab = open_story("The change there was 13%.", two_years)
  tab.click(css("#claim-0"))
  tab.click("Link by hand")
  tab.type("Calculation", "A change or a difference")
  tab.type("From: row", "Elm")
  tab.type("To: row", "Elm")
  tab.click("Confirm this source")
  expect tab.texts(css(".offer")) == ["12%"]
}

test "a rank whose row the story doesn't name can be linked" {
  tab = open_story("The smallest town did worst. It had the steepest fall.", two_years)
  tab.click("steepest fall: No source found")
  tab.click("Link by hand")
  expect tab.texts(css(".outcome span")) == ["Ash has no fall to rank.", "Would be broken"]
  tab.type("From: row", "Elm")
  expect tab.texts(css(".outcome span")) == ["1st of 1", "Would hold"]
}

test "a link that's abandoned leaves the claim open" {
  tab = open_story("Elm had 325.", two_years)
  tab.click("325: No source found")
  tab.click("Link by hand")
  tab.type("Number: row", "Elm")
  tab.click("Cancel")
  expect progress(tab)[0] == "0 of 1 settled"
}
