// Sentences with "up to", "up from" and the like, as the editor meets them on the page.
import test_tabs { css }
import ./testing/pages { accept, copied_story, link_story, open_story, paste_revision, verdicts }
import ./testing/samples { cases }

with test_tabs

test "a figure that was reached is broken by a smaller one" {
  tab = link_story("Cases in Ashby went up to 412.", cases())
  paste_revision(tab, cases(ashby: 405))
  expect verdicts(tab) == ["up: Holds", "412: Broken"]
  accept(tab, "412", "405")
  expect copied_story(tab) == "Cases in Ashby went up to 405."
}

test "climbed up to a figure is two claims" {
  expect verdicts(link_story("Cases in Ashby climbed up to 412.", cases()))
    == ["climbed: Holds", "412: Holds"]
}

test "what the cases add up to is their total" {
  tab = link_story("The towns' cases add up to 855.", cases())
  paste_revision(tab, cases(ashby: 405))
  expect verdicts(tab) == ["855: Broken"]
  accept(tab, "855", "848")
  expect copied_story(tab) == "The towns' cases add up to 848."
}

fn jobless(may: Str) -> Text { "Month,Jobless rate (%)\nApril 2026,4.1\nMay 2026,{may}" }

test "a rate that was reached holds for whatever rounds to it" {
  tab = link_story("The jobless rate ticked up to 4.3 percent in May.", jobless("4.3"))
  paste_revision(tab, jobless(each("4.34", "4.25")))
  expect verdicts(tab) == ["up: Holds", "4.3 percent: Holds"]
  paste_revision(tab, jobless("4.24"))
  expect verdicts(tab) == ["up: Holds", "4.3 percent: Broken"]
  accept(tab, "4.3 percent", "4.2 percent")
  expect copied_story(tab) == "The jobless rate ticked up to 4.2 percent in May."
}

test "a backlog of up to some figure is a ceiling" {
  tab = link_story("Ashby faces a backlog of up to 412 cases.", cases())
  paste_revision(tab, cases(ashby: 405))
  expect verdicts(tab) == ["up to 412: Holds, loosely"]
  paste_revision(tab, cases(ashby: 413))
  expect verdicts(tab) == ["up to 412: Broken"]
}

test "went up to becomes went down to" {
  tab = link_story("Cases in Ashby went up to 412.", cases())
  paste_revision(tab, cases(ashby: 250))
  expect verdicts(tab) == ["up: Broken", "412: Broken"]
  accept(tab, "up", "down")
  accept(tab, "412", "250")
  expect copied_story(tab) == "Cases in Ashby went down to 250."
}

test "up from becomes down from" {
  tab = link_story("Ashby had 412 cases, up from 300.", cases())
  paste_revision(tab, cases(ashby: 250))
  expect verdicts(tab) == ["412: Broken", "up: Broken", "300: Holds"]
  accept(tab, "412", "250")
  accept(tab, "up", "down")
  expect copied_story(tab) == "Ashby had 250 cases, down from 300."
  expect tab.texts(css(".panel h2")) == ["Every linked claim holds"]
}

test "up has no correction if the number didn't move" {
  tab = link_story("Ashby had 412 cases, up from 300.", cases())
  paste_revision(tab, cases(ashby: 300))
  accept(tab, "412", "300")
  expect verdicts(tab) == ["300: Holds", "up: Broken", "300: Holds"]
  expect tab.has_text(css(".panel"), "It needs rewriting.") and tab.count(css(".offer")) == 0
  tab.click("Back to the overview")
  expect tab.texts(css(".wrong-sentences li")) == ["Ashby had 300 cases, up from 300."]
}

test "down and its figure are each corrected by the editor, and not in bulk" {
  tab = link_story("Cases in Elmton were down from 520 to 352.", cases())
  paste_revision(tab, cases(elmton: 600))
  expect tab.count(css(".panel > header button")) == 0
  accept(tab, "down", "up")
  accept(tab, "352", "600")
  expect copied_story(tab) == "Cases in Elmton were up from 520 to 600."
}

test "up stays unconfirmed if several changes fit" {
  tab = open_story("Oakham had 91, up from 77. Ashby and Oakham were up from last year.", cases())
  tab.click("Confirm 3 clear matches")
  expect verdicts(tab) == ["91: Holds", "up: Holds", "77: Holds", "up: Choose a source"]
}
