// Steps and questions that the page tests share.
import test_tabs { BrowserTab, css, open_tab }

pub fn open_example() -> BrowserTab {
  tab = open_tab("/")
  tab.click("Try it on an example")
  tab
}

pub fn open_story(text: Str, cells: Str) -> BrowserTab {
  tab = open_tab("/")
  tab.type("The story", text)
  tab.type("The table it was written from", cells)
  tab.click("Find the claims")
  tab
}

pub fn progress(tab: BrowserTab) -> List<Text> { tab.texts(css(".steps small")) }

// The chosen claim's words and its status.
pub fn chosen(tab: BrowserTab) -> List<Text> { tab.texts(css(".panel > header :is(h2, .verdict)")) }
