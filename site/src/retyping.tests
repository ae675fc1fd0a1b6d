// The editor's own claims once they're broken, as she meets them on the page.
import test_tabs { BrowserTab, css }
import ./pages { cases, copied_story, link_story, mark, paste_revision, verdicts }

with test_tabs

const leads = "Ashby leads the county with 412 cases. Oakham had 91."

fn marked_leads(revised: Str) -> BrowserTab {
  tab = link_story(leads, cases())
  mark(tab, "leads", "leads", "highest")
  tab.press("1")
  paste_revision(tab, revised)
  tab
}

test "a broken mark says what's true, and keeps its sentence out of the bulk action" {
  tab = marked_leads(cases(ashby: 340, oakham: 95))
  expect tab.texts(css(".wrong-sentences .reason"))
    == ["Words that you marked in this sentence are broken or can't be checked."]
  tab.click("Accept 1 correction")
  tab.click("leads: Broken")
  expect tab.texts(css(".truth b")) == ["second-highest"] and tab.count(css(".offer")) == 0
  tab.press("1")
  expect copied_story(tab) == leads.replace("91", "95")
}

test "a tie breaks a mark that means highest, and a blank stops it" {
  tab = marked_leads(cases(ashby: 352))
  expect verdicts(tab)[0] == "leads: Broken"
  paste_revision(tab, cases(ashby: 380).replace("91", "*"))
  expect verdicts(tab)[0] == "leads: Can't be checked"
  tab.click("412: Broken")
  expect tab.has_text(css(".remedy"), "Words that you marked in this sentence")
}
