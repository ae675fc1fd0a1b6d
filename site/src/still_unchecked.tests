// The list of sentences that name a changed row, and have nothing in them that's checked.
import test_tabs { BrowserTab, css }
import ./testing/pages {
  copied_story, finish_mark, link_story, open_story, paste_revision, progress, verdicts,
}
import ./testing/samples { cases, towns }

with test_tabs

fn listed(tab: BrowserTab) -> List<Text> { tab.texts(css(".unchecked .prose")) }

test "the all-clear counts a headline that isn't checked, and she can mark it from the list" {
  text = "Ashby's caseload doubles\n\nElmton had 352 cases. Oakham's council meets on Monday."
  tab = link_story(text, cases(ashby: 600))
  expect listed(tab).is_empty()
  paste_revision(tab, cases(ashby: 450))
  expect tab.texts(css(".panel h2")) == ["Every linked claim holds, but 1 sentence is unchecked"]
  expect listed(tab) == ["Ashby's caseload doubles"] and tab.count(css(".steps .done")) == 3
  expect progress(tab)[2] == "Nothing to fix, but 1 sentence is unchecked"
  expect copied_story(tab) == text
  expect tab.has_text(css(".toast"), "Copied, but 1 sentence is unchecked.")

  tab.click(css(".unchecked button"))
  finish_mark(tab, "doubles", "doubles", "doubled")
  expect verdicts(tab) == ["doubles: Proposed", "352: Holds"]
  tab.click("Confirm Ashby: Cases 2025 to Cases 2026")
  expect verdicts(tab)[0] == "doubles: Broken" and tab.count(css(".offer, .proof ins")) == 0
  tab.click("Back to the overview")
  expect listed(tab).is_empty()
  paste_revision(tab, cases(ashby: 570))
  expect tab.texts(css(".panel h2")) == ["Every linked claim holds"]
  paste_revision(tab, cases(ashby: 569))
  expect verdicts(tab)[0] == "doubles: Broken" and copied_story(tab) == text
}

test "an open claim keeps its sentence off the list, and a dismissed one doesn't" {
  tab = open_story("Oakham waited 11 days. Elmton is quiet. Ashby leads.", cases())
  paste_revision(tab, cases(ashby: 340, oakham: 95))
  expect listed(tab) == ["Ashby leads."]
  tab.click("11: No source found")
  tab.click("Not from the table")
  expect listed(tab) == ["Oakham waited 11 days.", "Ashby leads."]
  tab.click(css(".unchecked li:last-child button"))
  expect tab.is_focused(css(".word", text: "Ashby"))
}

test "a row that has gone is listed, and one that's only moved or written afresh isn't" {
  tab = link_story("Ashby had 412 cases.\n\nOakham stayed calm.", towns)
  paste_revision(tab, "Town,Cases\nElmton,352.0\nASHBY,412\nNewby,17")
  expect progress(tab)[1] == "0 cells changed, 1 row added, 1 row gone"
  expect tab.texts(css(".panel h2")) == ["Every linked claim holds, but 1 sentence is unchecked"]
  expect listed(tab) == ["Oakham stayed calm."]
}
