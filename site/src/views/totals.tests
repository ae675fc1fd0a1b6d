// A total row that isn't named like one, or that a revision has left stale.
import test_tabs { BrowserTab, css }
import ../testing/pages { link_story, open_story, paste_revision, verdicts }
import ../testing/samples { cases }

with test_tabs

const yes = "Yes, it's the total"
const no = "No, it's an ordinary row"

fn with_england(cells: Str) -> Text { "{cells}\nEngland,897,855" }

fn question(tab: BrowserTab) -> List<Text> { tab.texts(css(".question b")) }

fn revise_with_england() -> BrowserTab {
  tab = link_story("There were 855 cases in 2026.", cases())
  paste_revision(tab, with_england(cases()))
  expect question(tab) == ["Is “England” the total?"]
  tab
}

test "a total by another name isn't added in, once the editor says that it's the total" {
  tab = revise_with_england()
  tab.click(yes)
  expect verdicts(tab) == ["855: Holds"]
  tab.reload()
  expect verdicts(tab) == ["855: Holds"] and question(tab).is_empty()
}

test "a row that only happens to be the sum of the others is added in" {
  tab = revise_with_england()
  tab.click(no)
  tab.reload()
  tab.click("855: Broken")
  expect tab.texts(css(".offer")) == ["1,710"] and question(tab).is_empty()
}

test "a marked row is the total in a revision too, and gets the warning if it's stale" {
  tab = open_story("Ashby had the most cases in 2026, 48% of them.", with_england(cases()))
  tab.click(yes)
  tab.click(css("#claim-0"))
  tab.click("Confirm Ashby: Cases 2026, from the top")
  tab.click("Confirm Ashby: share of all Cases 2026")
  expect verdicts(tab) == ["most: Holds", "48%: Holds"]
  paste_revision(tab, with_england(cases(ashby: 312)))
  expect tab.has_text(css(".sheet .alert"), "The total row no longer adds up for Cases 2026.")
  expect verdicts(tab)[0] == "most: Broken" and question(tab).is_empty()
}

const story = "Ashby had 412. Elmton had 352. Oakham had 91. There were 855 in all."

fn has_bulk_action(tab: BrowserTab) -> Bool {
  tab.texts(css("button"))
    .any(label => label.contains("clear match") or label.contains("correction"))
}

// The sum goes in this column, and the other has a number that isn't its sum.
fn with_sum(cells: Str, is_first: Bool, sum: Int, year: Int) -> Text {
  row = if year == 2025 { "Wessex,{sum},7" } else { "Wessex,7,{sum}" }
  if is_first { cells.replace("Ashby", "{row}\nAshby") } else { "{cells}\n{row}" }
}

test "nothing is done in bulk while a row may be a total, wherever it is" {
  set_time_limit(120s)
  (is_first, is_in_original) = (each(false, true), each(false, true))
  (year, sum) = each((2025, 897), (2026, 855))
  original = if is_in_original { with_sum(cases(), is_first, sum, year) } else { cases() }
  tab = open_story(story, original)
  expect has_bulk_action(tab) != is_in_original
  for index in 0..2 {
    tab.click(css("#claim-{index}"))
    tab.press("1")
  }

  revised = cases(ashby: 413, elmton: 351)
  paste_revision(tab, if is_in_original { revised } else { with_sum(revised, is_first, sum, year) })
  expect not has_bulk_action(tab) and question(tab) == ["Is “Wessex” the total?"]
  tab.click(no)
  expect tab.is_visible("Accept 2 corrections")

  // With Wessex in the original as an ordinary row, 855 isn't its total.
  expect tab.is_visible(
    if is_in_original { "Confirm 1 clear match" } else { "Confirm 2 clear matches" }
  )
}

fn sounds_finished(tab: BrowserTab) -> List<Bool> {
  tab.click("Copy story")
  [
    tab.is_visible("Every linked claim holds"),
    tab.is_visible("Nothing to fix"),
    tab.count(css(".steps .done")) == 3,
    tab.is_visible("Copied."),
  ]
}

test "there's no all-clear while a row may be a total" {
  tab = link_story("Oakham had 91 cases.", cases())
  paste_revision(tab, with_england(cases()))
  expect sounds_finished(tab) == [false, false, false, false]
  tab.click(each(yes, no))
  expect sounds_finished(tab) == [true, true, true, true]
}

test "an answer can be undone, and is then asked for again" {
  tab = revise_with_england()
  tab.click(each(yes, no))
  tab.click("Undo")
  expect question(tab) == ["Is “England” the total?"]
}

test "the editor can mark a row that doesn't add up, and unmark it" {
  tab = link_story("There were 855 cases in 2026.", cases())
  paste_revision(tab, cases().replace("Elmton", "England,900,860\nElmton"))
  expect question(tab).is_empty() and tab.texts(css(".proof ins")) == ["1,715"]
  tab.click("Mark a total row")
  tab.type("Total row", "England")
  tab.click("Mark as the total")
  expect tab.texts(css(".proof ins")) == ["860"] and not tab.is_visible("Mark a total row")
  tab.click("Unmark England")
  expect tab.texts(css(".proof ins")) == ["1,715"] and tab.is_visible("Mark a total row")
}

test "a total row that wasn't updated gets a warning" {
  tab = open_story("There were 415.", "Town,N\nAsh,410\nElm,5\nTotal,415")
  paste_revision(tab, "Town,N\nAsh,400\nElm,5\nTotal,415")
  expect tab.has_text(css(".sheet .alert"), "The total row no longer adds up for N.")
}
