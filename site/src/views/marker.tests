import test_tabs { css, open_blank_tab, open_tab, role, wait }
import ../testing/pages { chosen, copied_story, mark, open_story, paste_revision, verdicts }
import ../testing/samples { cases }

with test_tabs

const passed = "Ashby passed 400 cases. Its count rose 37% in a year."

test "marked words replace a claim, which comes back unconfirmed when the mark is removed" {
  tab = open_story(passed, cases())
  mark(tab, "passed", "400", "more than 400")
  expect tab.texts(css(".meaning")) == ["means “more than 400”"]
  tab.click("Confirm Ashby: Cases 2026")
  expect tab.texts(css(".mention.own")) == ["passed 400"] and copied_story(tab) == passed
  paste_revision(tab, cases(ashby: 401))
  expect verdicts(tab) == ["passed 400: Holds", "rose 37%: Proposed"]
  paste_revision(tab, cases(ashby: 400))
  tab.click("passed 400: Broken")
  tab.click("Remove the mark")
  expect verdicts(tab) == ["400: No source found", "rose 37%: Proposed"]
  tab.click("Undo")
  expect verdicts(tab) == ["passed 400: Broken", "rose 37%: Proposed"]
}

test "a run or a meaning that's refused says why, and changes nothing" {
  (first, last, meaning, why) = each(
    ("count", "rose", "rose", "That cuts through “rose 37%”."),
    ("cases", "Its", "rose", "The words have to be in one sentence."),
    ("passed", "400", "lots", "such as “doubled”, “highest”, “more than half”"),
    ("passed", "400", "rose and fell", "such as “doubled”, “highest”, “more than half”"),
  )

  tab = open_story(passed, cases())
  mark(tab, first, last, meaning)
  expect tab.has_text(role(:alert), why)
  tab.click("Cancel")
  expect tab.texts(css(".mention")) == ["400", "rose 37%"]
  tab.click("Undo")
  expect tab.is_visible("Find the claims")
}

test "a meaning with two sources isn't confirmed in bulk" {
  tab = open_story("Oakham trails. Ashby had 412.", cases())
  mark(tab, "trails", "trails", "lowest")
  expect tab.texts(css(".choice b"))
    == ["Oakham: Cases 2026, from the bottom", "Oakham: Cases 2025, from the bottom"]
  tab.click("Confirm 1 clear match")
  expect verdicts(tab) == ["trails: Choose a source", "412: Holds"]
}

test "words that were added after a revision are looked for in it too" {
  tab = open_story("Elmton leads.", cases())
  paste_revision(tab, cases(ashby: 340))
  edit_story(tab, "Elmton leads. Elmton now dominates.")
  mark(tab, "leads", "leads", "highest")
  mark(tab, "dominates", "dominates", "highest")
  expect verdicts(tab) == ["leads: Proposed", "dominates: Choose a source"]
}

test "words can be marked from the keyboard" {
  tab = open_story("Sad news. Ashby is way ahead. Sad.", cases())
  for key in ["m", "down", "down", "up", "right", "right", "right", "enter", "left", "space"] {
    tab.press(key)
  }

  for _ in 0..5 {
    if not tab.is_focused("What they mean") { tab.press("tab") }
  }

  expect tab.is_focused("What they mean")
  tab.type("What they mean", "highest")
  tab.press("enter")
  tab.press("1")
  expect verdicts(tab) == ["way ahead: Holds"]
  tab.press("m")
  tab.press("escape")
  expect verdicts(tab) == ["way ahead: Holds"]
}

test "a run can be dragged over, and a third press starts another" {
  tab = open_story("Ashby is way ahead, they say.", cases())
  tab.click("Mark words")
  tab.drag("ahead", "is")
  expect tab.texts(css(".picked")) == ["“is way ahead”"]
  for word in ["they", "say", "Ashby"] { tab.click(role(:button, word)) }
  expect tab.texts(css(".picked")) == ["“Ashby”"]
}

test "words can be marked by touch, on a phone" {
  tab = open_blank_tab()
  tab.add_touch_screen()
  tab.resize(390, 800)
  tab.visit("/")
  tab.tap("Try it on an example")
  for target in ["Mark words", "outran", "wages"] { tab.tap(target) }
  expect not tab.overflows_horizontally(css("html"))
  tab.type("What they mean", "rose")
  tab.tap("Mark these words")
  expect chosen(tab)[0] == "“outran wages”"
}

test "words that were picked are dropped if another tab changes the story" {
  tab = open_story("Ashby leads.", cases())
  tab.click("Mark words")
  tab.click("leads")
  edit_story(open_tab("/"), "Hello there. Ashby leads.")
  wait(1s)
  expect tab.is_visible("Hello") and tab.is_disabled("Mark these words")
}

fn edit_story(tab: test_tabs.BrowserTab, text: Str) {
  tab.click("Edit story")
  tab.type("The story", text)
  tab.click("Save")
}

test "more compares the two numbers that she picks, and lasts until its sentence is rewritten" {
  tab = open_story("Ashby has overtaken Elmton.", cases())
  mark(tab, "overtaken", "overtaken", "more")
  tab.click("Link by hand")
  tab.type("Number: column", "Cases 2026")
  tab.type("Against: row", "Elmton")
  expect tab.texts(css(".outcome > *"))
    == ["Cases 2026: Ashby against Elmton", "412 against 352", "Would hold"]
  tab.click("Confirm this source")
  paste_revision(tab, cases(ashby: 353))
  tab.reload()
  expect verdicts(tab) == ["overtaken: Holds"]
  edit_story(tab, "It's close. Ashby has overtaken Elmton.")
  paste_revision(tab, cases(ashby: 352))
  tab.click("overtaken: Broken")
  expect tab.texts(css(".meaning, .source b"))
    == ["means “more”", "Cases 2026: Ashby against Elmton"]
  edit_story(tab, "It's close. Ashby has now overtaken Elmton.")
  expect verdicts(tab).is_empty()
}
