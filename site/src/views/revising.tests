import test_tabs { becomes_true, css }
import ../testing/pages { chosen, link_example, open_story, paste_revision, progress }

with test_tabs

test "a revision marks each claim as holding or broken" {
  tab = link_example()
  expect tab.count(css(".proof .holds")) == 19
  tab.click("Use the example")
  expect progress(tab)[1] == "14 cells changed"
  expect tab.texts(css(".proof .holds")) == [
    "$8.9 million", "eight", "jumped", "318", "most", "731", "about one in five", "236",
    "steepest fall", "down 23 percent",
  ]
  expect tab.count(css(".proof .broken")) == 9
  tab.click("doubled: Broken")
  expect tab.texts(css(".workings dd")) == ["318 → 655 = 2.05…×", "318 → 598 = 1.88…×"]
  expect tab.texts(css("td:has(.subject)")) == ["318", "655 598"]
}

test "a figure is judged at the precision in which it was written" {
  tab = open_story(
    "Ash spent $4.2 million. Ash spent $4.21 million.",
    "Town,Spent\nAsh,4210000\nElm,900000",
  )
  tab.click("Confirm 2 clear matches")
  paste_revision(tab, "Town,Spent\nAsh,4249999\nElm,900000")
  expect tab.texts(css(".proof .holds")) == ["$4.2 million"]
  paste_revision(tab, "Town,Spent\nAsh,4250000\nElm,900000")
  expect tab.count(css(".proof .broken")) == 2
}

test "a claim that has several sources stays unconfirmed through a revision" {
  tab = open_story("There were 410.", "Town,N\nAsh,410\nElm,410\nOak,5")
  paste_revision(tab, "Town,N\nAsh,410\nElm,999\nOak,5")
  expect tab.texts(css(".proof .ambiguous")) == ["410"]
  tab.click("410: Choose a source")
  tab.click("Confirm Elm: N")
  expect chosen(tab) == ["“410”", "Broken"]
}

test "a file that's dropped on the page is the revision, unless it can't be read" {
  tab = open_story("Ash had 410.", "Town,N\nAsh,410\nElm,5")
  tab.click("Confirm 1 clear match")
  tab.add_file("new.csv", "text/csv", "Town,N\nElm,5\nAsh,398".bytes)
  tab.add_file("notes.txt", "text/plain", "Call me".bytes)
  tab.drop_files(css(".masthead .brand"), ["new.csv"])
  expect tab.count(css(".proof .broken")) == 1
  tab.drop_files(css(".proof"), ["notes.txt"])
  expect tab.has_text(css(".toast"), "notes.txt wasn't used.")
  expect tab.texts(css(".sheet > header")) == ["Revised table new.csv Mark a total row"]
}

test "a pasted revision that isn't a table stays in its dialog" {
  tab = open_story("Ash had 410.", "Town,N\nAsh,410\nElm,5")
  paste_revision(tab, "Town,N\nAsh,1,204")
  expect tab.has_text(css("dialog"), "The row “Ash” has more cells")
  tab.click("Cancel")
  expect progress(tab)[1] == "Drop it anywhere"
}

const workbook_file: [u8] = embed "../workbooks/sample.xlsx"

test "the revision can be an Excel workbook, unless it's damaged" {
  tab = open_story("Ash had 410, a rate of 9.4%.", "Town,N,Rate\nAsh,410,9.4%\nElm,90,7%")
  tab.click("Confirm 2 clear matches")
  tab.add_file("cut.xlsx", "application/zip", workbook_file[..900])
  tab.drop_files(css(".proof"), ["cut.xlsx"])
  expect becomes_true(5s, () => tab.has_text(css("body"), "cut.xlsx wasn't used."))
  tab.add_file("new.xlsx", "application/zip", workbook_file)
  tab.drop_files(css(".proof"), ["new.xlsx"])
  expect becomes_true(5s, () => progress(tab)[1] == "1 cell changed")
  expect tab.texts(css(".wrong-sentences li")) == ["Ash had 410 398, a rate of 9.4%."]
}

test "a file that's dropped in the dialog waits there to be checked" {
  tab = open_story("Ash had 410.", "Town,N\nAsh,410\nElm,5")
  tab.add_file("new.csv", "text/csv", "Town,N\nAsh,398".bytes)
  tab.click("Paste or choose")
  tab.drop_files("The revised table", ["new.csv"])
  expect tab.value("The revised table") == "Town,N\nAsh,398"
  tab.click("Cancel")
  expect progress(tab)[1] == "Drop it anywhere"
}

test "rows that come and go are counted, since they can break a claim with no cell changed" {
  tab = open_story("Ash was highest.", "Town,N\nAsh,410\nElm,5")
  tab.click("Confirm 1 clear match")
  paste_revision(tab, "Town,N\nAsh,410\nOak,500\nYew,1")
  expect progress(tab)[1] == "0 cells changed, 2 rows added, 1 row gone"
  expect tab.texts(css(".wrong-sentences li")) == [
    "Ash was highest second-highest. “highest” is left for you. The page can't always tell which words are about the table's ranking.",
  ]
}
