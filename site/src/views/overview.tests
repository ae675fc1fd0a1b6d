import test_tabs { css }
import ../example/example
import ../testing/pages {
  accept, chosen, link_example, open_example, open_story, paste_revision, progress,
}

with test_tabs

fn heading(tab: test_tabs.BrowserTab) -> List<Text> { tab.texts(css(".panel h2")) }

test "the overview lists exactly the sentences that have become wrong" {
  tab = link_example()
  expect heading(tab) == ["Ready for the new table"]
  tab.click("Use the example")
  expect heading(tab) == ["7 sentences are wrong"] and progress(tab)[2] == "9 claims to fix"
  expect tab.texts(css(".tally b")) == ["10", "9", "1"]
  wrong: List<Text> = [
    "Eviction filings doubled nearly doubled in Eastfield as rents outran wages",
    "Landlords in Port Alder filed 3,727 3,787 eviction cases in 2026, up 13 percent up 14 percent on the year before, according to court records.",
    "Nearly half More than half of the filings ended in an eviction.",
    "Tenants were pursued for $8.9 million in unpaid rent, and filings were higher in six seven of the city’s eight districts.",
    "Eastfield had the highest third-highest filing rate, at 9.4 percent 8.6 percent of renting households.",
    "Cases there jumped from 318 to 655 598.",
    "In Riverside, filings fell 18 percent rose 3 percent.",
  ]

  expect tab.texts(css(".wrong-sentences button")) == wrong
    and tab.texts(css(".proof .wrong")) == wrong
}

test "accepting a correction changes those characters alone, and goes on to the next" {
  tab = link_example()
  tab.click("Use the example")
  tab.click("Go through them")
  tab.click("Accept “increased by 88 percent”")
  expect chosen(tab) == ["“3,727”", "Broken"]
  tab.click("Copy story")
  expect tab.copied() == example.story.replace("doubled", "increased by 88 percent")
  expect tab.has_text(css(".toast"), "Copied, with 8 claims still broken or unchecked.")
}

test "accepting every correction leaves a story that holds" {
  tab = link_example()
  tab.click("Use the example")
  tab.click("Accept 7 corrections")
  accept(tab, "highest", "third-highest")
  accept(tab, "fell 18 percent", "rose 3 percent")
  expect heading(tab) == ["Every linked claim holds"] and progress(tab)[2] == "Nothing to fix"
  expect tab.texts(css(".changes li"))[..2] == ["doubled nearly doubled", "3,727 3,787"]
  tab.click("Copy story")
  expect tab.copied()
    == example.story
      .replace("doubled", "nearly doubled")
      .replace("3,727", "3,787")
      .replace("up 13", "up 14")
      .replace("Nearly half", "More than half")
      .replace("in six", "in seven")
      .replace("highest", "third-highest")
      .replace("9.4", "8.6")
      .replace("655", "598")
      .replace("fell 18", "rose 3")
}

test "odd spacing, accents and a repeated figure come through untouched" {
  text = "  Café\u{a0}Ash had 410.\t\n\n\nElm had 410 — “sic”  \n"
  tab = open_story(text, "Town,N\nAsh,410\nElm,410\nOak,3")
  tab.click(css("#claim-1"))
  tab.click("Confirm Elm: N")
  paste_revision(tab, "Town,N\nAsh,410\nElm,1200\nOak,3")
  tab.click("410: Broken")
  tab.click("Accept “1,200”")
  tab.click("Copy story")
  expect tab.copied() == "  Café\u{a0}Ash had 410.\t\n\n\nElm had 1,200 — “sic”  \n"
}

test "a revision gives no all-clear while claims are unconfirmed" {
  tab = open_example()
  tab.click("Use the example")
  expect heading(tab) == ["20 claims haven't been checked"]
    and progress(tab)[2] == "20 still unchecked"
}

test "a second revision is checked against the corrected words" {
  tab = open_story("Ash had 410.", "Town,N\nAsh,410\nElm,90")
  tab.click("Confirm 1 clear match")
  paste_revision(tab, "Town,N\nAsh,398\nElm,90")
  tab.click("Go through them")
  tab.click("Accept “398”")
  paste_revision(tab, "Town,N\nAsh,377\nElm,90")
  expect tab.texts(css(".wrong-sentences li")) == ["Ash had 398 377."]
}

test "a sentence that no figure can mend says so" {
  tab = open_story("Ash grew last year, by 5%.", "Town,2025,2026\nAsh,400,420\nElm,900,700")
  tab.click("Confirm 2 clear matches")
  paste_revision(tab, "Town,2025,2026\nAsh,400,380\nElm,900,700")
  tab.click("5%: Broken")
  expect tab.has_text(css(".panel"), "It needs rewriting.") and tab.count(css(".offer")) == 0
}

test "the clear matches are listed before they're confirmed" {
  tab = open_story("Ash had 410, or 82%. She waited 90 days.", "Town,N\nAsh,410\nElm,90")
  expect tab.texts(css(".matches span:not(.kind)"))
    == ["410", "Ash: N", "82%", "Ash: share of all N"]
  tab.click("Confirm 2 clear matches")
  tab.click("Back to the overview")
  expect tab.count(css(".matches")) == 0 and heading(tab) == ["1 claim to settle"]
}

test "a correction fits its place in the sentence" {
  tab = open_story(
    "12 schools shut in Ash. Elm has half the pupils.",
    "Town,Shut,Pupils\nAsh,12,300\nElm,5,500\nOak,2,200",
  )
  tab.click("12: Proposed")
  tab.press("1")
  tab.click("Confirm Elm: share of all Pupils")
  paste_revision(tab, "Town,Shut,Pupils\nAsh,8,750\nElm,1,250")
  expect tab.texts(css(".wrong-sentences ins")) == ["Eight", "a quarter of"]
}

test "the last step isn't ticked until there has been a revision, and all of it holds" {
  tab = link_example()
  expect tab.count(css(".steps .done")) == 1
  tab.click("Use the example")
  expect tab.count(css(".steps .done")) == 2
  tab.click("Accept 7 corrections")
  accept(tab, "highest", "third-highest")
  expect tab.count(css(".steps .done")) == 2
  accept(tab, "fell 18 percent", "rose 3 percent")
  expect tab.count(css(".steps .done")) == 3
}
