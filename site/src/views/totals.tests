// A total row that isn't named like one.
import test_tabs { BrowserTab, css }
import ../pages { cases, link_story, open_story, paste_revision, verdicts }

with test_tabs

const yes = "Yes, it's the total"
const no = "No, it's an ordinary row"

fn with_england(cells: Str) -> Text { "{cells}\nEngland,897,855" }

fn question(tab: BrowserTab) -> List<Text> { tab.texts(css(".question b")) }

fn revise_with_england() -> BrowserTab {
  tab = link_story("There were 855 cases in 2026.", cases())
  paste_revision(tab, with_england(cases()))
  expect question(tab) == ["Is “England” the total?"]
  tab
}

test "a total by another name isn't added in, once the editor says that it's the total" {
  tab = revise_with_england()
  tab.click(yes)
  expect verdicts(tab) == ["855: Holds"]
  tab.reload()
  expect verdicts(tab) == ["855: Holds"] and question(tab).is_empty()
}

test "a row that only happens to be the sum of the others is added in" {
  tab = revise_with_england()
  tab.click(no)
  tab.reload()
  tab.click("855: Broken")
  expect tab.texts(css(".offer")) == ["1,710"] and question(tab).is_empty()
}

test "a marked row is the total in a revision too, and gets the warning if it's stale" {
  tab = open_story("Ashby had the most cases in 2026, 48% of them.", with_england(cases()))
  tab.click(yes)
  tab.click(css("#claim-0"))
  tab.click("Confirm Ashby: Cases 2026, from the top")
  tab.click("Confirm Ashby: share of all Cases 2026")
  expect verdicts(tab) == ["most: Holds", "48%: Holds"]
  paste_revision(tab, with_england(cases(ashby: 312)))
  expect tab.has_text(css(".sheet .alert"), "The total row no longer adds up for Cases 2026.")
  expect verdicts(tab)[0] == "most: Broken" and question(tab).is_empty()
}
