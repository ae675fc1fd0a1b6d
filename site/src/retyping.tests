// The editor's own claims once they're broken, as she meets them on the page.
import test_tabs { BrowserTab, css }
import ./testing/pages { copied_story, link_story, mark, paste_revision, verdicts }
import ./testing/samples { cases }

with test_tabs

const leads = "Ashby leads the county with 412 cases. Oakham had 91."

fn marked_leads(revised: Str) -> BrowserTab {
  tab = link_story(leads, cases())
  mark(tab, "leads", "leads", "highest")
  tab.press("1")
  paste_revision(tab, revised)
  tab
}

test "a broken mark says what's true, and keeps its sentence out of the bulk action" {
  tab = marked_leads(cases(ashby: 340, oakham: 95))
  expect tab.texts(css(".wrong-sentences .reason"))
    == ["Words that you marked in this sentence are broken or can't be checked."]
  tab.click("Accept 1 correction")
  tab.click("leads: Broken")
  expect tab.texts(css(".truth b")) == ["second-highest"] and tab.count(css(".offer")) == 0
  tab.press("1")
  expect copied_story(tab) == leads.replace("91", "95")
}

test "a tie breaks a mark that means highest, and a blank stops it" {
  tab = marked_leads(cases(ashby: 352))
  expect verdicts(tab)[0] == "leads: Broken"
  paste_revision(tab, cases(ashby: 380).replace("91", "*"))
  expect verdicts(tab)[0] == "leads: Can't be checked"
  tab.click("412: Broken")
  expect tab.has_text(css(".remedy"), "Words that you marked in this sentence")
}

fn retype(tab: BrowserTab, words: Str, meaning: Str) {
  tab.click("Retype")
  tab.type("New words", words)
  tab.type("What they mean", meaning)
  tab.click("Put them in the story")
}

test "retyped words keep their source, and free the rest of their sentence for the bulk action" {
  tab = marked_leads(cases(ashby: 340, oakham: 95))
  tab.click("Accept 1 correction")
  tab.click("leads: Broken")
  retype(tab, " is second in ", "second-highest")
  expect verdicts(tab) == ["is second in: Holds", "412: Broken", "95: Holds"]
  expect tab.count(css("dialog[open]")) == 0
  tab.click("Back to the overview")
  tab.click("Accept 1 correction")
  expect copied_story(tab) == "Ashby is second in the county with 340 cases. Oakham had 95."
  for _ in 0..2 { tab.click("Undo") }
  expect verdicts(tab) == ["leads: Broken", "412: Broken", "95: Holds"]
}

test "a retyping that's refused changes nothing, and one that doesn't fit is unconfirmed" {
  tab = marked_leads(cases(ashby: 80))
  tab.click("leads: Broken")
  retype(tab, "trails", "last")
  expect tab.has_text(css("dialog [role=alert]"), "one claim that the page can read")
  tab.click("Cancel")
  expect copied_story(tab) == leads
  retype(tab, "trails", "lowest")
  expect verdicts(tab)[0] == "trails: Proposed"
}

test "no run of random steps from a broken mark breaks the page" {
  set_time_limit(120s)
  tab = marked_leads(cases(ashby: 340, oakham: 95))
  tab.click(each("leads: Broken", "Mark words"))
  tab.run_random_steps(60)
}
