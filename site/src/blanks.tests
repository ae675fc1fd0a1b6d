// Cells that a revision blanks or suppresses, as the editor meets them on the page.
import test_tabs { css }
import ./testing/pages { link_story, open_story, paste_revision, verdicts }
import ./testing/samples { cases, towns }

with test_tabs

const story = "There were 855 cases in 2026. Ashby had the highest count in 2026, 412."

test "a blanked cell stops a total and a rank, and their panels name its row" {
  tab = link_story(story, cases())
  paste_revision(tab, cases().replace("91", each("*", "", "<5")))
  expect verdicts(tab) == ["855: Can't be checked", "highest: Can't be checked", "412: Holds"]
  for index in 0..2 {
    tab.click(css("#claim-{index}"))
    expect tab.texts(css(".gaps")) == ["It can't be checked without a number for Oakham."]
    expect tab.count(css(".offer")) == 0
  }
}

test "a cell that was always blank is skipped, and the panel says so" {
  cells = cases().replace("91", "*")
  tab = link_story(story.replace("855", "764"), cells)
  paste_revision(tab, cells)
  expect verdicts(tab) == ["764: Holds", "highest: Holds", "412: Holds"]
  tab.click("764: Holds")
  expect tab.texts(css(".gaps")) == ["Left out for want of a number: Oakham."]
}

test "a table's own total row is still used" {
  tab = link_story(story, "{cases()}\nTotal,897,855")
  paste_revision(tab, "{cases().replace("91", "*")}\nTotal,897,855")
  expect verdicts(tab) == ["855: Holds", "highest: Can't be checked", "412: Holds"]
}

test "a rise from zero is left out of a ranking by percentage, and the panel says so" {
  tab = link_story("Ashby had the steepest rise.", "Town,2025,2026\nAshby,10,50\nElmton,0,900")
  tab.click("steepest rise: Holds")
  expect tab.texts(css(".gaps")) == ["Left out for starting at zero or less: Elmton."]
}

test "a last row that has only its name left is a blanked row, even under a new name" {
  cells = "Town,Cases\nAshby,412\nOakham,91"
  tab = link_story("There were 503 cases. Oakham had 91.", cells)
  paste_revision(tab, "{cells.replace("91", "")}\nFigures are provisional")
  expect verdicts(tab) == ["503: Can't be checked", "91: Can't be checked"]

  paste_revision(tab, cells.replace("Oakham", "Oakham Vale"))
  tab.click("91: Can't be checked")
  tab.click("Yes, it's the same row")
  paste_revision(tab, cells.replace("Oakham,91", "Oakham Vale,"))
  tab.click("503: Can't be checked")
  expect tab.texts(css(".gaps")) == ["It can't be checked without a number for Oakham Vale."]
}

const in_all = "The towns had 855 cases in all. Ashby had 48% of them."

test "a last row that's blanked and has a footnote mark stops a total, and the panels name it" {
  name = each("Oakham*", "Oakham [c]")
  tab = link_story(in_all, towns)
  paste_revision(tab, towns.replace("Oakham,91", "{name},"))
  expect verdicts(tab) == ["855: Can't be checked", "48%: Can't be checked"]
  for index in 0..2 {
    tab.click(css("#claim-{index}"))
    expect tab.texts(css(".gaps")) == ["It can't be checked without a number for {name}."]
  }
}

test "a last row that begins with a star counts in either table, and a real footnote doesn't" {
  starred = towns.replace("Oakham", "*Oakham")
  tab = open_story(in_all, each(towns, starred))
  tab.click("Confirm 2 clear matches")
  for revised in [starred, "{towns}\n* Provisional", "{towns}\nSource: county, 2026"] {
    paste_revision(tab, revised)
    expect verdicts(tab) == ["855: Holds", "48%: Holds"]
  }
}
