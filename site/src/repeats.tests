// Confirming a figure confirms its repeats, as the editor meets that on the page.
import test_tabs { BrowserTab, css }
import ./testing/pages { chosen, copied_story, mark, open_story, paste_revision, verdicts }
import ./testing/samples { cases, towns }

with test_tabs

const clinic =
  "412 cases in one town\n\nAshby had 412 cases in 2026.\n\nPictured: the clinic that saw all 412."

const ashby = "Ashby: Cases 2026"

fn notices(tab: BrowserTab) -> List<Text> {
  tab.screen()
    .lines()
    .filter(line => line.contains("repeat"))
    .map(line => "{line.cut('[').0.trim()}")
}

fn choose(tab: BrowserTab, index: Int) { tab.click(css("#claim-{index}")) }

fn confirm(tab: BrowserTab, index: Int, source: Str) {
  choose(tab, index)
  tab.click("Confirm {source}")
}

// What a claim is linked to, or nothing if it isn't.
fn source_of(tab: BrowserTab, index: Int) -> Text {
  choose(tab, index)
  tab.texts(css(".source b")).join("")
}

test "confirming the headline confirms its repeats, and one Undo takes them all back" {
  tab = open_story(clinic, cases())
  choose(tab, 0)
  if each(true, false) { tab.click("Confirm {ashby}") } else { tab.press("1") }
  expect verdicts(tab) == ["412: Holds", "412: Holds", "412: Holds"]
  expect notices(tab) == ["Also confirmed 2 repeats."]
  for index in 0..3 { expect source_of(tab, index) == ashby }
  expect copied_story(tab) == clinic
  tab.click("Undo")
  expect verdicts(tab) == ["412: Proposed", "412: Proposed", "412: Proposed"]
  tab.click("Redo")
  expect verdicts(tab) == ["412: Holds", "412: Holds", "412: Holds"]
}

test "a repeat that isn't from the table stays so, and one that she unlinks stays unlinked" {
  tab = open_story(clinic, cases())
  choose(tab, 2)
  tab.click("Not from the table")
  expect verdicts(tab) == ["412: Proposed", "412: Proposed", "412: Not from the table"]
  confirm(tab, 1, ashby)
  expect verdicts(tab) == ["412: Holds", "412: Holds", "412: Not from the table"]
  expect notices(tab) == ["Also confirmed 1 repeat."]
  choose(tab, 0)
  tab.click("Change the source")
  expect verdicts(tab) == ["412: Proposed", "412: Holds", "412: Not from the table"]
  tab.reload()
  expect verdicts(tab) == ["412: Proposed", "412: Holds", "412: Not from the table"]
}

test "a small count has no repeats" {
  tab = open_story("Oakham had 91 cases.\n\nThe oldest patient was 91.", cases())
  confirm(tab, 0, "Oakham: Cases 2026")
  expect verdicts(tab) == ["91: Holds", "91: Proposed"] and notices(tab).is_empty()
}

test "a link that's made by hand goes to the repeats too" {
  tab = open_story("The gap is 321\n\nJust 321 cases separate them.", cases())
  expect verdicts(tab) == ["321: No source found", "321: No source found"]
  choose(tab, 0)
  tab.click("Link by hand")
  tab.type("Calculation", "A change or a difference")
  tab.type("From: row", "Oakham")
  tab.type("From: column", "Cases 2026")
  tab.type("To: row", "Ashby")
  tab.type("To: column", "Cases 2026")
  tab.click("Confirm this source")
  expect verdicts(tab) == ["321: Holds", "321: Holds"]
  expect notices(tab) == ["Also confirmed 1 repeat."]
  paste_revision(tab, cases(ashby: 430))
  for index in 0..2 {
    choose(tab, index)
    expect tab.texts(css(".offer")) == ["339"]
  }
}

test "a repeat with several possible sources waits for the editor" {
  tab = open_story("Ashby had 412. Elmton had 412.", cases(elmton: 412))
  confirm(tab, 0, ashby)
  expect verdicts(tab) == ["412: Holds", "412: Choose a source"] and notices(tab).is_empty()
  expect chosen(tab) == ["“412”", "Choose a source"]
}

test "changing a rounding, editing, revising and reloading confirm no repeat" {
  tab = open_story("Ashby had 400. It was 400.", cases(ashby: 400))
  confirm(tab, 0, ashby)
  choose(tab, 1)
  tab.click("Change the source")
  choose(tab, 0)
  tab.type("Rounding", "To the nearest 10")
  expect verdicts(tab) == ["400: Holds", "400: Proposed"]
  tab.click("Edit story")
  tab.type("The story", "Ashby had 400. It was 400. All 400 are well.")
  tab.click("Save")
  paste_revision(tab, cases(ashby: 403))
  tab.reload()
  expect verdicts(tab) == ["400: Holds", "400: Proposed", "400: Proposed"]
}

test "marked words neither follow a figure nor lead one" {
  tab = open_story("Ashby had plenty. It was 412.", cases())
  mark(tab, "plenty", "plenty", "412")
  index = each(0, 1)
  confirm(tab, index, ashby)
  expect verdicts(tab)[1 - index].ends_with("Proposed") and notices(tab).is_empty()
}

test "a clear match takes its repeats with it, and each is then corrected by itself" {
  tab = open_story(clinic, cases())
  tab.click("Confirm 1 clear match")
  expect verdicts(tab) == ["412: Holds", "412: Holds", "412: Holds"]
  expect notices(tab) == ["Also confirmed 2 repeats."]
  tab.click("Undo")
  expect verdicts(tab) == ["412: Proposed", "412: Proposed", "412: Proposed"]
  tab.click("Redo")
  paste_revision(tab, cases(ashby: 430))
  expect verdicts(tab) == ["412: Broken", "412: Broken", "412: Broken"]
  choose(tab, 0)
  tab.click("Accept “430”")
  expect verdicts(tab) == ["430: Holds", "412: Broken", "412: Broken"]
  expect copied_story(tab) == clinic.replace("412 cases in one", "430 cases in one")
}

test "another spelling is a repeat, and another hedge isn't" {
  tab = open_story(
    "One town has 48% of cases\n\nAshby had 48 percent of the cases.\n\nIt is the town with about 48 percent.",
    cases(),
  )
  tab.click("Confirm 1 clear match")
  expect verdicts(tab) == ["48%: Holds", "48 percent: Holds", "about 48 percent: Proposed"]
  for index in 0..2 {
    expect source_of(tab, index) == "Ashby: share of all Cases 2026"
  }
}

test "a clear match isn't counted as a repeat of another" {
  tab = open_story("{clinic}\n\nAshby had 412 in all.", cases())
  tab.click("Confirm 2 clear matches")
  expect verdicts(tab).all(label => label == "412: Holds")
  expect notices(tab) == ["Also confirmed 2 repeats."]
}

test "confirming in bulk leaves the repeats of a figure that was confirmed before" {
  tab = open_story("{clinic}\n\nElmton had 352.", cases())
  confirm(tab, 1, ashby)
  tab.click("Dismiss")
  choose(tab, 0)
  tab.click("Change the source")
  tab.click("Confirm 1 clear match")
  expect verdicts(tab) == ["412: Proposed", "412: Holds", "412: Holds", "352: Holds"]
  expect notices(tab).is_empty()
}

test "a headline follows a sum, unless two clear matches give it different ones" {
  cells = "Town,Cases\nAshby,410\nElmton,353\nOakham,92\nYewdale,671\nFirby,5"
  text = "A toll of 763\n\nAshby and Elmton had 763."
  has_rival = each(false, true)
  tab = open_story(if has_rival { "{text}\n\nOakham and Yewdale had 763." } else { text }, cells)
  tab.click(if has_rival { "Confirm 2 clear matches" } else { "Confirm 1 clear match" })
  expect verdicts(tab)[0] == if has_rival { "763: No source found" } else { "763: Holds" }
}

test "on a phone, the notice doesn't cover the next claim's panel" {
  tab = open_story("{clinic}\n\nOakham had 91.", cases())
  tab.resize(390, 800)
  confirm(tab, 0, ashby)
  expect chosen(tab) == ["“91”", "Proposed"]
  (notice, panel) = (tab.bounding_box("Dismiss"), tab.bounding_box(css(".panel")))
  expect notice.y >= 0.0 and notice.y + notice.height <= panel.y
}

test "a repeat about another town waits, and she can confirm it by itself" {
  text = "Ashby had 412 cases.\n\nElmton had 412 cases.\n\nPictured: the clinic that saw all 412."
  tab = open_story(text, towns)
  tab.click("Confirm 1 clear match")
  expect verdicts(tab) == ["412: Holds", "412: Proposed", "412: Holds"]
  expect tab.has_text(css(".toast"), "Also confirmed 1 repeat.")
  paste_revision(tab, towns.replace("412", "430"))
  tab.click("Accept 2 corrections")
  expect tab.texts(css(".panel h2")) == ["1 claim hasn't been checked"]
  expect copied_story(tab) == text.replace("412", "430").replace("Elmton had 430", "Elmton had 412")
  tab.click("412: Proposed")
  tab.click("Confirm Ashby: Cases")
  expect verdicts(tab)[1] == "412: Broken"
}

test "a repeat waits if it names a row that only the revision has" {
  is_revised = each(false, true)
  tab = open_story("Ashby had 412 cases.\n\nNewby had 412 cases.", towns)
  if is_revised { paste_revision(tab, "{towns}\nNewby,17") }
  confirm(tab, 0, "Ashby: Cases")
  expect verdicts(tab) == ["412: Holds", if is_revised { "412: Proposed" } else { "412: Holds" }]
}
