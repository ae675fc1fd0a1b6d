// Corrections that may spoil the words round them, as the editor meets them on the page.
import test_tabs { css }
import ./testing/pages {
  accept, copied_story, in_bulk, link_story, open_story, paste_revision, verdicts,
}
import ./testing/samples { cases, towns }

with test_tabs

const story = "Cases in Ashby shot up to 412. Ashby's cases rose 37%. Elmton had 352 cases. Oakham had 91 cases."

test "accepting in bulk leaves what would be nonsense, and says why" {
  tab = link_story(story, cases())
  paste_revision(tab, cases(ashby: 250, elmton: 1, oakham: 95))
  expect verdicts(tab) == ["412: Broken", "rose 37%: Broken", "352: Broken", "91: Broken"]
  tab.click(css(".panel > header button"))
  expect copied_story(tab) == story.replace("91", "95")

  reasons: List<Text> = [
    "This number rose from the period before, and no longer does.",
    "This reverses a direction.",
    "This changes a count to or from one.",
  ]

  expect tab.texts(css(".wrong-sentences .reason")) == reasons
  for at, (words, correction) in [("412", "250"), ("rose 37%", "fell 17%"), ("352", "one")] {
    tab.click("{words}: Broken")
    expect tab.has_text(css(".remedy"), reasons[at])
    accept(tab, words, correction)
  }

  expect copied_story(tab)
    == "Cases in Ashby shot up to 250. Ashby's cases fell 17%. Elmton had one cases. Oakham had 95 cases."
}

test "a number that still rose is corrected in bulk" {
  tab = link_story(story, cases())
  paste_revision(tab, cases(ashby: 380))
  tab.click("Accept 2 corrections")
  expect copied_story(tab) == story.replace("412", "380").replace("37%", "27%")
}

test "a figure between guillemets is in a quotation" {
  text = "«Ashby had 412 cases», she said. «It's bad.» Oakham had 91."
  tab = link_story(text, cases())
  paste_revision(tab, cases(ashby: 380, oakham: 95))
  expect tab.texts(css(".wrong-sentences li"))[1] == "Oakham had 91 95."
  tab.click("Accept 1 correction")
  expect copied_story(tab) == text.replace("91", "95")
  tab.click("412: Broken")
  expect tab.has_text(css(".remedy"), "This is inside a quotation.")
}

test "an average that no longer rose is left out of the bulk action" {
  text = "The average shot up to 415 cases in 2026. Ashby had 802."
  tab = link_story(text, cases(ashby: 802))
  paste_revision(tab, cases(ashby: 412))
  tab.click("Accept 1 correction")
  expect copied_story(tab) == text.replace("802", "412")
  tab.click("415: Broken")
  expect tab.texts(css(".offer")) == ["285"]
  expect tab.has_text(
    css(".remedy"),
    "This number rose from the period before, and no longer does.",
  )
}

const about_ranks = "The page can't always tell which words are about the table's ranking."

test "words that only look like a rank aren't corrected in bulk, and say why" {
  text = "Ashby had 412 cases, the most recent figures show. Elmton had 352."
  tab = in_bulk(text, towns, towns.replace("352", "430"))
  expect copied_story(tab) == text.replace("352", "430")
  expect verdicts(tab) == ["412: Holds", "most: Broken", "430: Holds"]
  expect tab.texts(css(".wrong-sentences .reason")) == [about_ranks]
}

test "a real rank has the same warning, and she can accept its correction by itself" {
  tab = in_bulk("Ashby had the most cases.", towns, towns.replace("352", "430"))
  tab.click("most: Broken")
  expect tab.has_text(css(".remedy"), about_ranks)
  tab.click("Accept “second-most”")
  expect copied_story(tab) == "Ashby had the second-most cases."
}

test "accepting several corrections leaves a quotation alone" {
  tab = open_story("Ash had 410. Elm had 90. “Ash had 410,” she said.", "Town,N\nAsh,410\nElm,90")
  tab.click("Confirm 3 clear matches")
  paste_revision(tab, "Town,N\nAsh,398\nElm,95")
  tab.click("Accept 2 corrections")
  tab.click("Copy story")
  expect tab.copied() == "Ash had 398. Elm had 95. “Ash had 410,” she said."
  tab.click("Go through them")
  expect tab.has_text(css(".panel"), "This is inside a quotation.")
}

test "a quotation in straight single marks is left alone too, and an apostrophe isn't one" {
  quotation = "'It's clear that Ashby had 412 cases,' she said."
  tab = link_story(
    "{quotation} The towns' leaders say Elmton had 352. Oakham's count was 91.",
    cases(),
  )
  paste_revision(tab, cases(ashby: 405, elmton: 360, oakham: 95))
  tab.click("Accept 2 corrections")
  expect copied_story(tab)
    == "{quotation} The towns' leaders say Elmton had 360. Oakham's count was 95."
  tab.click("412: Broken")
  expect tab.has_text(css(".panel"), "This is inside a quotation.")
}
