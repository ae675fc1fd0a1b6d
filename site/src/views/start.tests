import test_tabs { BrowserTab, css, open_tab, role, wait }
import ../pages { accept, cases, link_story, paste_revision }

with test_tabs

test "saving doesn't silently replace what another tab has written since" {
  tab = link_story("Ashby had 412.", cases())
  tab.click("Edit story")
  other = open_tab("/")
  other.click("Edit story")
  other.type("The story", "Ashby had 412. It's a lot.")
  other.click("Save")
  wait(1s)
  tab.click("Save")
  wait(1s)
  expect other.texts(css(".proof p")) == ["Ashby had 412. It's a lot."]
}
