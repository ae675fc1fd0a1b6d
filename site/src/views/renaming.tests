import test_tabs { css }
import ../testing/pages { chosen, open_story, paste_revision, progress }

with test_tabs

test "a column with a new name stops its claims until the editor says which it is" {
  tab = open_story("Ash had 410. Elm had 90.", "Town,Cases (draft),Area\nAsh,410,7\nElm,90,8")
  tab.click("Confirm 2 clear matches")
  paste_revision(tab, "Town,Area,Staff,Cases\nAsh,7,410,398\nElm,8,2,90")
  expect tab.texts(css(".panel h2")) == ["2 claims haven't been checked"]
  tab.click("Go through them")
  expect tab.texts(css(".workings dd")) == ["410", "There's no column called “Cases (draft)”."]
  expect tab.texts(css(".renaming option")) == ["Staff", "Cases"]
  tab.type(css("#new-name"), "Cases")
  tab.click("Yes, it's the same column")
  expect chosen(tab) == ["“410”", "Broken"] and tab.is_visible("90: Holds")
  expect tab.is_visible("“Cases (draft)” is now “Cases”")
}

test "a row that has simply gone can't be checked, and doesn't count as fixed" {
  tab = open_story("Ash had 410.", "Town,N\nAsh,410\nElm,90")
  tab.click("Confirm 1 clear match")
  paste_revision(tab, "Town,N\nElm,410")
  tab.click("410: Can't be checked")
  expect tab.count(css(".renaming")) == 0 and progress(tab)[2] == "1 claim to fix"
}

test "a new name is forgotten once a revision goes back to the old one" {
  tab = open_story("Ash had 410.", "Town,Draft\nAsh,410\nElm,90")
  tab.click("Confirm 1 clear match")
  paste_revision(tab, "Town,Final\nAsh,410\nElm,90")
  tab.click("Go through them")
  tab.click("Yes, it's the same column")
  expect tab.count(css(".sheet .badge")) == 1
  paste_revision(tab, "Town,Draft,Final\nAsh,410,7\nElm,90,8")
  expect tab.count(css(".sheet .badge")) == 0 and tab.is_visible("410: Holds")
}
