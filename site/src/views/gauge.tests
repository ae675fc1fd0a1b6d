import test_tabs { css }
import ../testing/pages {
  accept, chosen, link_example, link_story, open_story, paste_revision, verdicts,
}
import ../testing/samples { cases }

with test_tabs

test "the gauge shows the range that the words allow, and where each value falls" {
  tab = link_example()
  tab.click("Use the example")
  tab.click("Nearly half: Broken")
  expect tab.texts(css(".precision")) == ["As written, it holds between 45% and 50%."]

  // The line runs from 45% to the revised 51.096%, over the middle 70% of its length.
  expect tab.attribute(css(".band"), "style") == "left: 15%; right: 27.6%;"
  expect tab.attribute(css(".point:not(.outside)"), "style") == "left: 40.2%;"
  expect tab.attribute(css(".point.is-revised.outside"), "style") == "left: 85%;"
  tab.click("fell 18 percent: Broken")
  expect tab.texts(css(".precision"))
    == ["As written, it holds for a fall between 17.5% and 18.5%."]
  tab.click("$8.9 million: Holds")
  expect tab.texts(css(".precision")) == ["As written, it holds between 8,850,000 and 8,950,000."]
}

test "the editor can say that a figure's zeros are rounding" {
  tab = open_story("Ash had 12,000.", "Town,N\nAsh,12000\nElm,5000")
  tab.click("Confirm 1 clear match")
  paste_revision(tab, "Town,N\nAsh,12040\nElm,5000")
  tab.click("12,000: Broken")
  tab.type("Rounding", "To the nearest 100")
  expect chosen(tab) == ["“12,000”", "Holds"]
  expect tab.texts(css(".precision span")) == ["As written, it holds between 11,950 and 12,050."]
}

test "a bound that's still true but far off holds loosely, and has a closer wording" {
  tab = open_story("Ash had more than 5,000.", "Town,N\nAsh,5200\nElm,2000")
  tab.click("Confirm 1 clear match")
  paste_revision(tab, "Town,N\nAsh,9300\nElm,2000")
  tab.click("more than 5,000: Holds, loosely")
  expect tab.texts(css(".precision span")) == ["As written, it holds above 5,000."]
  expect tab.texts(css(".offer")) == ["more than 9,000", "9,300"]
}

test "about 1,000 doesn't hold for 1,450 because it once was about 5,000" {
  tab = link_story("Ashby had about 5,000 cases in 2026.", cases(ashby: 5100))
  paste_revision(tab, cases(ashby: 1020))
  accept(tab, "about 5,000", "about 1,000")
  expect verdicts(tab) == ["about 1,000: Holds"]
  tab.reload()
  paste_revision(tab, cases(ashby: 1450))
  expect verdicts(tab) == ["about 1,000: Broken"]
}

test "a round figure that's corrected to an exact number is then held to that" {
  cells = "Town,Cases\nAshby,12040\nElmton,3520\nOakham,910"
  tab = open_story("Ashby had 12,000 cases.", cells)
  tab.click("Confirm 1 clear match")
  tab.click("12,000: Holds")
  expect tab.texts(css(".precision span")) == ["As written, it holds between 11,950 and 12,050."]
  paste_revision(tab, cells.replace("12040", "13000"))
  accept(tab, "12,000", "13,000")
  paste_revision(tab, cells.replace("12040", "13040"))
  tab.click("13,000: Broken")
  expect tab.texts(css(".offer")) == ["13,040"]
}
