// Steps and questions that the page tests share.
import test_tabs { BrowserTab, css, open_tab, wait }

pub fn open_example() -> BrowserTab {
  tab = open_tab("/")
  tab.click("Try it on an example")
  tab
}

pub fn open_story(text: Str, cells: Str) -> BrowserTab {
  tab = open_tab("/")
  tab.paste("The story", text)
  tab.paste("The table it was written from", cells)
  tab.click("Find the claims")
  tab
}

pub fn progress(tab: BrowserTab) -> List<Text> { tab.texts(css(".steps small")) }

// The chosen claim's words and its status.
pub fn chosen(tab: BrowserTab) -> List<Text> { tab.texts(css(".panel > header :is(h2, .verdict)")) }

// Settles each of the example's claims, by taking its likeliest source.
pub fn link_example() -> BrowserTab {
  tab = open_example()
  tab.click("Confirm 11 clear matches")
  for _ in 0..9 {
    wait(1s)
    tab.click(
      if tab.count(css(".choice")) > 0 {
        css("li:first-child > .choice")
      } else {
        "Not from the table"
      }
    )
  }

  tab
}

pub fn paste_revision(tab: BrowserTab, cells: Str) {
  tab.click(if tab.is_visible("Replace it") { "Replace it" } else { "Paste or choose" })
  tab.paste("The revised table", cells)
  tab.click("Check the story")
}
