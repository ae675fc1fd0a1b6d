import test_tabs { css, open_tab }
import ../example/example
import ../testing/pages { chosen, link_example, open_example, open_story, paste_revision, progress }

with test_tabs

test "Undo takes back a correction and shows its claim, and Redo makes it again" {
  tab = link_example()
  tab.click("Use the example")
  tab.click("655: Broken")
  tab.click("Accept “598”")
  tab.click("Undo")
  expect chosen(tab) == ["“655”", "Broken"]
  tab.click("Copy story")
  expect tab.copied() == example.story
  tab.click("Redo")
  expect chosen(tab) == ["“598”", "Holds"] and tab.is_disabled("Redo")
}

test "Undo takes back a revision that was the wrong file" {
  tab = link_example()
  tab.click("Use the example")
  tab.click("Undo")
  expect progress(tab) == ["20 of 20 settled", "Drop it anywhere", "Waiting for the new table"]
}

test "a sentence that's rewritten is searched afresh, and the others keep their links" {
  tab = open_story("Ash had 410. Ash was highest.", "Town,N\nAsh,410\nElm,90")
  tab.click("Confirm 2 clear matches")
  paste_revision(tab, "Town,N\nAsh,410\nElm,520")
  tab.click("highest: Broken")
  tab.click("Rewrite the sentence")
  expect tab.is_focused("The story")
  tab.type("The story", "Ash had 410. Elm was highest, with 520.")
  tab.click("Save")
  expect tab.texts(css(".proof .holds")) == ["410"]
  tab.click("520: Proposed")
  expect tab.texts(css(".choice small")) == ["520, as revised"]
  tab.click("Confirm 2 clear matches")
  expect progress(tab)[2] == "Nothing to fix"
}

test "an edit that's canceled, or has no story, changes nothing" {
  tab = open_story("Ash had 410.", "Town,N\nAsh,410\nElm,90")
  tab.click("Edit story")
  tab.type("The story", " ")
  tab.click("Save")
  expect tab.is_visible("Paste the story first.")
  tab.click("Cancel")
  expect tab.texts(css(".proof p")) == ["Ash had 410."]
}

test "a new story asks first, starts empty and can be undone" {
  tab = open_example()
  tab.click("New story")
  tab.click("Cancel")
  expect tab.count(css(".proof")) == 1
  tab.click("New story")
  tab.click("Clear it")
  expect tab.value("The story") == "" and tab.value("The table it was written from") == ""
  tab.click("Undo")
  expect progress(tab)[0] == "0 of 20 settled"
}

test "two tabs share the work, and one can't undo the other's" {
  first = open_example()
  first.click("Confirm 11 clear matches")
  second = open_tab("/")
  second.click("236: Choose a source")
  second.click("Confirm Millbrook: Evictions")
  expect progress(first)[0] == "12 of 20 settled" and first.is_disabled("Undo")
  second.click("New story")
  second.click("Clear it")
  expect first.is_visible("Find the claims")
}
