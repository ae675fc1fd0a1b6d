import test_tabs { css, open_tab, role }
import ./example/example

with test_tabs

test "a pasted story is shown whole, with its claims marked" {
  tab = open_tab("/")
  tab.type("The story", "Cases rise\nAsh had 410 in 2026.  Nearly half were new.")
  tab.type("The table it was written from", "Town\tCases\nAsh\t410\nElm\t352")
  tab.click("Find the claims")
  expect tab.texts(css(".proof h2, .proof p"))
    == ["Cases rise", "Ash had 410 in 2026. Nearly half were new."]
  expect tab.texts(css(".proof .mention")) == ["410", "Nearly half"]
}

test "a form that's half filled says what's missing, and keeps what's there" {
  tab = open_tab("/")
  tab.click("Find the claims")
  expect tab.texts(role(:alert)) == ["Paste the story first."]
  tab.type("The story", "Ash had 410.")
  tab.click("Find the claims")
  expect tab.texts(role(:alert))
    == ["A table needs a row of headings, and at least one row under it."]
  expect tab.value("The story") == "Ash had 410."
}

test "the table can come from a file" {
  tab = open_tab("/")
  tab.add_file("cases.csv", "text/csv", example.original.bytes)
  tab.drop_files(css(".story-form .drop-zone"), ["cases.csv"])
  expect tab.value("The table it was written from") == example.original
}
