import test_tabs { BrowserTab, css, open_tab, role, wait }
import ../testing/pages { accept, link_story, paste_revision }
import ../testing/samples { cases }

with test_tabs

test "saving doesn't silently replace what another tab has written since" {
  tab = link_story("Ashby had 412.", cases())
  tab.click("Edit story")
  other = open_tab("/")
  other.click("Edit story")
  other.type("The story", "Ashby had 412. It's a lot.")
  other.click("Save")
  wait(1s)
  tab.click("Save")
  wait(1s)
  expect other.texts(css(".proof p")) == ["Ashby had 412. It's a lot."]
}

type Meanwhile = nothing | link | revise | correct | edit_story | edit_table

fn Meanwhile.happen(self, tab: BrowserTab) {
  match self {
    :nothing => {}
    :link => {
      tab.click("412: Broken")
      tab.click("Change the source")
    }
    :revise => paste_revision(tab, cases(ashby: 399))
    :correct => accept(tab, "412", "405")
    :edit_story | :edit_table => {
      tab.click("Edit story")
      if self == :edit_story { tab.type("The story", "Sad.") }
      if self == :edit_table { tab.paste("The table it was written from", "\nYew,1,2") }
      tab.click("Save")
    }
  }
}

test "Save warns once if it would replace a newer story or table, and keeps what was typed" {
  set_time_limit(120s)
  meanwhile = each(Meanwhile.all)
  tab = link_story("Ashby had 412.", cases())
  paste_revision(tab, cases(ashby: 405))
  tab.click("Edit story")
  tab.type("The story", "It's mine.")
  meanwhile.happen(open_tab("/"))
  wait(1s)
  tab.click("Save")
  if meanwhile is :correct | :edit_story | :edit_table {
    expect tab.has_text(role(:alert), "another tab") and tab.value("The story") == "It's mine."
    wait(1s)
    tab.click("Save")
  }

  expect tab.texts(css(".proof p")) == ["It's mine."]
}
