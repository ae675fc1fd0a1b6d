// A revision that renames or drops the total row, or adds another, as the editor meets it.
import test_tabs { BrowserTab, css }
import ./testing/pages { link_story, open_story, paste_revision, verdicts }
import ./testing/samples { towns }

with test_tabs

const story =
  "The county had 1,530 cases in all. Ashby had 27% of them. The towns had 285 on average."

const all_hold: List<Text> = ["1,530: Holds", "27%: Holds", "285: Holds"]

const none_checked: List<Text> = [
  "1,530: Can't be checked",
  "27%: Can't be checked",
  "285: Can't be checked",
]

// The table lists only some of the county's towns.
fn revised_to_end_in(lines: Str) -> BrowserTab {
  tab = link_story(story, "{towns}\nTotal,1530")
  expect verdicts(tab) == all_hold
  paste_revision(tab, "{towns}\n{lines}")
  tab
}

test "a total row with a new name stops its claims until the editor says so" {
  tab = revised_to_end_in("County,1530")
  expect verdicts(tab) == none_checked
  for index in 0..3 {
    tab.click(css("#claim-{index}"))
    expect tab.texts(css(".renaming :is(label, option)")) == ["Is “Total” now called", "County"]
    expect tab.count(css(".offer")) == 0
  }

  tab.click("Yes, it's the same row")
  expect verdicts(tab) == all_hold
  tab.reload()
  expect verdicts(tab) == all_hold
  tab.click("Edit story")
  tab.click("Save")
  paste_revision(tab, "{towns}\nCounty,1600")
  expect tab.texts(css(".proof ins")) == ["1,600", "26%"]
}

test "she can mark the new total instead, even among several rows that are named like one" {
  (lines, row) =
    each(("County,1530", "County"), ("Grand total,1530\nTotal excluding Ashby,1118", "Grand total"))
  tab = revised_to_end_in(lines)
  expect verdicts(tab) == none_checked
  tab.click("Mark a total row")
  tab.type("Total row", row)
  tab.click("Mark as the total")
  expect verdicts(tab) == all_hold
  tab.click("Undo")
  expect verdicts(tab) == none_checked
}

test "a total row that's dropped stops the claims that use it, and no others" {
  tab = revised_to_end_in("")
  expect verdicts(tab) == ["1,530: Can't be checked", "27%: Can't be checked", "285: Holds"]
  tab.click(css("#claim-0"))
  expect tab.texts(css(".workings dd")) == ["1,530", "There's no row called “Total”."]
  expect tab.count(css(".renaming")) == 0
}

test "of several total rows, the one with the original's name is the total" {
  expect verdicts(revised_to_end_in("Total,1530\nTotal excluding Ashby,1118")) == all_hold
}

test "a revision's only total row is its total, whatever it's called" {
  tab = revised_to_end_in("Grand total,1600")
  expect tab.texts(css(".proof ins")) == ["1,600", "26%"] and verdicts(tab)[2] == "285: Holds"
}

test "a total row that's dropped as a town is added has to be pasted again" {
  text = "The county had 1,530 cases in all. The towns had 285 on average. Ashby had 412."
  tab = link_story(text, "{towns}\nTotal,1530")
  paste_revision(tab, "{towns}\nNewby,17")
  expect verdicts(tab) == ["1,530: Can't be checked", "285: Can't be checked", "412: Holds"]
  paste_revision(tab, "{towns}\nNewby,17\nTotal,1547")
  expect tab.texts(css(".proof ins")) == ["1,547", "218"]
}

test "one of several total rows can be dropped, but a new name for it has to be confirmed" {
  tab = open_story("The towns had 855 cases in all.", "{towns}\nTotal south,91\nTotal north,764")
  tab.click("Confirm 1 clear match")
  paste_revision(tab, "{towns}\nTotal north,764")
  expect verdicts(tab) == ["855: Holds"]
  paste_revision(tab, "{towns}\nSouth,91\nTotal north,764")
  tab.click("855: Can't be checked")
  expect tab.texts(css(".renaming :is(label, option)")) == ["Is “Total south” now called", "South"]
  tab.click("Yes, it's the same row")
  expect verdicts(tab) == ["855: Holds"]
}
