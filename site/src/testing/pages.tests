// Steps and questions that the page tests share.
import test_tabs { BrowserTab, css, open_tab, role, wait }

pub fn open_example() -> BrowserTab {
  tab = open_tab("/")
  tab.click("Try it on an example")
  tab
}

pub fn open_story(text: Str, cells: Str) -> BrowserTab {
  tab = open_tab("/")
  tab.paste("The story", text)
  tab.paste("The table it was written from", cells)
  tab.click("Find the claims")
  tab
}

pub fn progress(tab: BrowserTab) -> List<Text> { tab.texts(css(".steps small")) }

// The chosen claim's words and its status.
pub fn chosen(tab: BrowserTab) -> List<Text> { tab.texts(css(".panel > header :is(h2, .verdict)")) }

// The chosen claim's possible sources, in order.
pub fn choices(tab: BrowserTab) -> List<Text> { tab.texts(css(".choice b")) }

// Settles each of the example's claims, by taking its likeliest source.
pub fn link_example() -> BrowserTab {
  tab = open_example()
  tab.click("Confirm 11 clear matches")
  for _ in 0..9 {
    wait(1s)
    tab.click(
      if tab.count(css(".choice")) > 0 {
        css("li:first-child > .choice")
      } else {
        "Not from the table"
      }
    )
  }

  tab
}

pub fn paste_revision(tab: BrowserTab, cells: Str) {
  tab.click(if tab.is_visible("Replace it") { "Replace it" } else { "Paste or choose" })
  tab.paste("The revised table", cells)
  tab.click("Check the story")
}

// Opens a story, and links each claim to its likeliest source.
pub fn link_story(text: Str, cells: Str) -> BrowserTab {
  tab = open_story(text, cells)
  for index in 0..tab.count(css(".proof .mention")) {
    tab.click(css("#claim-{index}"))
    tab.press("1")
  }

  tab
}

// Each claim's words and its status.
pub fn verdicts(tab: BrowserTab) -> List<Text> {
  List.filled_by(tab.count(css(".proof .mention")), index => {
    tab.attribute(css("#claim-{index}"), "aria-label") else panic("a claim has a label")
  })
}

pub fn accept(tab: BrowserTab, words: Str, correction: Str) {
  tab.click("{words}: Broken")
  tab.click("Accept “{correction}”")
}

pub fn copied_story(tab: BrowserTab) -> Text {
  tab.click("Copy story")
  tab.copied() else panic("the story was copied")
}

// Makes one of the dialog's numbers the sum of these rows.
pub fn choose_sum(tab: BrowserTab, name: Str, rows: [Text], column: Str) {
  tab.type("{name}: row", "Sum of chosen rows")
  tab.type("{name}: column", column)
  for row in rows {
    tab.type("{name}: rows to add", row)
    tab.click(css("[role=option]", text: row))
  }
}

// Picks out the run from one word to another, and gives it a meaning.
pub fn mark(tab: BrowserTab, first: Str, last: Str, meaning: Str) {
  tab.click("Mark words")
  finish_mark(tab, first, last, meaning)
}

pub fn finish_mark(tab: BrowserTab, first: Str, last: Str, meaning: Str) {
  tab.click(role(:button, first))
  if last != first { tab.click(role(:button, last)) }
  tab.type("What they mean", meaning)
  if not tab.is_disabled("Mark these words") { tab.click("Mark these words") }
}

// Confirms the clear matches, adds the revision, and accepts in bulk whatever can be.
pub fn in_bulk(text: Str, original: Str, revised: Str) -> BrowserTab {
  tab = open_story(text, original)
  tab.click(css(".steps li:first-child > .primary"))
  paste_revision(tab, revised)
  accept_all = css(".panel > header > button")
  if tab.count(accept_all) > 0 { tab.click(accept_all) }
  tab
}
