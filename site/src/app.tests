import test_tabs { becomes_true, css, open_tab, role, wait }
import ./example/example
import ./testing/pages {
  chosen, copied_story, open_example, open_story, paste_revision, progress, verdicts,
}
import ./testing/samples { cases, towns }

with test_tabs

test "the walk through in README.md works as shown" {
  tab = open_story("Ashby had 412 cases, nearly half of the total. Elmton had 352.", towns)
  expect tab.texts(css(".proof .mention")) == ["412", "nearly half", "352"]
  tab.click("Confirm 3 clear matches")
  paste_revision(tab, towns.replace("412", "480"))
  expect tab.texts(css(".panel h2")) == ["1 sentence is wrong"]
  tab.click("Accept 2 corrections")
  expect copied_story(tab) == "Ashby had 480 cases, more than half of the total. Elmton had 352."
}

test "a pasted story is shown whole, with its claims marked" {
  tab = open_tab("/")
  tab.type("The story", "Cases rise\nAsh had 410 in 2026.  Nearly half were new.")
  tab.type("The table it was written from", "Town\tCases\nAsh\t410\nElm\t352")
  tab.click("Find the claims")
  expect tab.texts(css(".proof h2, .proof p"))
    == ["Cases rise", "Ash had 410 in 2026. Nearly half were new."]
  expect tab.texts(css(".proof .mention")) == ["410", "Nearly half"]
}

test "a form that's half filled says what's missing, and keeps what's there" {
  tab = open_tab("/")
  tab.click("Find the claims")
  expect tab.texts(role(:alert)) == ["Paste the story first."]
  tab.type("The story", "Ash had 410.")
  tab.click("Find the claims")
  expect tab.texts(role(:alert))
    == ["A table needs a row of headings, and at least one row under it."]
  expect tab.value("The story") == "Ash had 410."
}

test "the table can come from a file" {
  tab = open_tab("/")
  tab.add_file("cases.csv", "text/csv", example.original.bytes)
  tab.drop_files(css(".story-form .drop-zone"), ["cases.csv"])
  expect tab.value("The table it was written from") == example.original
}

test "confirming the clear matches leaves each claim that has several sources, or none" {
  tab = open_example()
  expect progress(tab)[0] == "0 of 20 settled"
  tab.click("Confirm 11 clear matches")
  expect progress(tab)[0] == "11 of 20 settled"
  expect tab.texts(css(".proof .ambiguous")) == [
    "up 13 percent", "Nearly half", "highest", "jumped", "most", "about one in five", "236",
    "steepest fall",
  ]
  expect tab.texts(css(".proof .unsourced")) == ["11"]
  expect chosen(tab) == ["“up 13 percent”", "Choose a source"]
}

test "the editor chooses among sources, and can change her mind" {
  tab = open_example()
  tab.click("236: Choose a source")
  expect tab.texts(css(".choice b")) == ["Millbrook: Evictions", "Riverside: Filings 2026"]
  tab.click("Confirm Riverside: Filings 2026")
  expect chosen(tab) == ["“steepest fall”", "Choose a source"]
  tab.click("236: Holds")
  expect tab.texts(css(".source b")) == ["Riverside: Filings 2026"]
  tab.click("Change the source")
  expect chosen(tab) == ["“236”", "Choose a source"]
}

test "a double click doesn't confirm the next claim too" {
  tab = open_example()
  tab.click("up 13 percent: Choose a source")
  tab.double_click("Confirm All rows: Filings 2025 to Filings 2026")
  expect progress(tab)[0] == "1 of 20 settled"
}

test "a match that may be chance isn't confirmed with the clear ones" {
  tab = open_story("Ash had 410. She waited 352 days.", "Town,Cases\nAsh,410\nElm,352")
  tab.click("Confirm 1 clear match")
  expect chosen(tab) == ["“352”", "Proposed"]
  tab.click("Not from the table")
  expect progress(tab)[0] == "2 of 2 settled"
}

test "the work is still there after a reload" {
  tab = open_example()
  tab.click("Confirm 11 clear matches")
  tab.reload()
  expect progress(tab)[0] == "11 of 20 settled"
}

test "the table lights up the cells behind a claim, and those of a proposal that's pointed at" {
  tab = open_example()
  expect tab.count(css(".cell")) == 40 and tab.count(css(".subject")) == 0
  tab.click("doubled: Proposed")
  expect tab.texts(css(".subject")) == ["318", "655"]
  tab.click("about one in five: Choose a source")
  expect tab.texts(css(".subject")) == ["731"]
  expect tab.texts(css(".backdrop")) == ["655", "731", "512", "602", "301", "236", "243", "447"]
  tab.hover("Confirm Harborside: share of all Evictions")
  expect tab.texts(css(".subject")) == ["322"]
}

test "a long table scrolls to the claim's row" {
  rows = List.filled_by(400, n => "Ward {n},{5000 + n}")
  tab = open_story("Ward 350 had 5,350.", "Ward,Cases\n{rows.join("\n")}")
  expect not tab.overflows_horizontally(css("#cells"))
  expect tab.count(css(".cell", text: "5350")) == 0
  tab.click("5,350: Choose a source")
  expect becomes_true(2s, () => tab.texts(css(".subject")) == ["5350"])
}

test "no run of random steps breaks the page" {
  set_time_limit(120s)
  tab = open_story(
    "Ash doubled to 410, the highest. Elm fell 12%, to about 350.",
    "Town,2025,2026\nAsh,200,410\nElm,400,352",
  )
  tab.click(css(".steps .primary"))
  paste_revision(tab, "Town,2025,Final\nAsh,200,310\nElm,400,452")
  tab.run_random_steps(120)
}

test "a browser that can't save still lets the editor work, and says so" {
  tab = open_tab("/")
  tab.set_storage_full(true)
  tab.click("Try it on an example")
  tab.click("Confirm 11 clear matches")
  expect progress(tab)[0] == "11 of 20 settled"
  expect tab.has_text(css("body"), "saved")
}

// The page's claims name the views that may confirm, and not what sets them off.
test "looking at a claim's sources, in any way, confirms none of them" {
  tab = open_story("Ashby had 412. It was 300.", cases(elmton: 300))
  for index in 0..2 {
    tab.click(css("#claim-{index}"))
    tab.hover(css("li:first-child > .choice"))
    tab.press("tab")
    tab.click("Link by hand")
    tab.type("Number: row", "Elmton")
    wait(1m)
    tab.click("Cancel")
  }

  for key in ["j", "k", "n", "3", "escape", "1"] { tab.press(key) }
  paste_revision(tab, cases(ashby: 405))
  tab.click("Edit story")
  tab.click("Save")
  tab.reload()
  expect verdicts(tab) == ["412: Proposed", "300: Choose a source"]
}
