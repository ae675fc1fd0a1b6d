// Work that an earlier page saved, as the editor meets it on today's.
import test_tabs { BrowserTab, css, open_tab }
import ../ranked_lists
import ../testing/pages { accept, copied_story, link_story, mark, paste_revision, verdicts }
import ../testing/samples { cases }

with test_tabs

fn open_saved(work: Str) -> BrowserTab {
  tab = open_tab("/")
  tab.store(:local, "work", work)
  tab.reload()
  tab
}

// This is what the page saved when it read every "up to" as a ceiling.
const up_to_as_ceiling: Str = embed "../testing/saved_work/up_to_as_ceiling.json"

test "saved work keeps its text and links, and is judged by today's rules" {
  tab = open_saved(up_to_as_ceiling)
  text = "Cases in Ashby went up to 400. Elmton had 352, down from 520. Oakham faces a backlog of up to 91."
  expect copied_story(tab) == text
  paste_revision(tab, cases(ashby: 390, oakham: 80))
  expect verdicts(tab) == [
    "up: Proposed",
    "400: Broken",
    "352: Holds",
    "down: Proposed",
    "520: Holds",
    "up to 91: Holds, loosely",
  ]

  accept(tab, "400", "390")
  tab.reload()
  expect copied_story(tab) == text.replace("400", "390")
}

test "a saved claim that's now read as two isn't passed, and saving the story finds both" {
  tab = open_saved(up_to_as_ceiling.replace("\"352\"", "\"fell below 400\""))
  tab.click("fell below 400: Can't be checked")
  expect tab.has_text(css(".guidance"), "searched afresh")
  tab.click("Rewrite the sentence")
  tab.click("Save")
  expect tab.texts(css(".proof .mention"))[2..4] == ["fell", "below 400"]
}

test "a saved climbed up to that was linked to a change keeps its link and its verdict" {
  change = `"change":[{"cell":["Oakham","Cases 2025"]},{"cell":["Oakham","Cases 2026"]}]`
  tab = open_saved(
    up_to_as_ceiling
      .replace("up to 91", "climbed up to 14")
      .replace(`"amount":{"cell":["Oakham","Cases 2026"]}`, change)
  )

  expect verdicts(tab).last() == "climbed up to 14: Holds"
}

// An earlier page saved this, with its link to "1: Cases".
const linked_by_position: Str = embed "../testing/saved_work/linked_by_position.json"

test "a link that was saved under a position follows the town that the original has there" {
  tab = open_saved(linked_by_position)
  expect verdicts(tab) == ["412: Holds"] and copied_story(tab) == "Ashby had 412 cases."
  ranked_lists.expect_link_to_ashby(tab)
}

test "a row that was marked as the total under its position is still the total" {
  tab = open_saved(
    linked_by_position
      .replace("Total,,855", "4,1917,1530")
      .replace(`"answers":[]`, `"answers":[{"row":"4","is_total":true}]`)
  )

  expect tab.texts(css(".sheet .badge")) == ["“1917” is the total"]
}

// The first page saved this, so its "up to 400" is one claim, and is linked to "1: Cases".
const ceiling_by_position: Str = embed "../testing/saved_work/ceiling_by_position.json"

test "a ceiling that was saved under a position gets the rounding that its town's cell needs" {
  tab = open_saved(ceiling_by_position)
  expect copied_story(tab) == "Cases in Ashby went up to 400."
  expect verdicts(tab) == ["up: No source found", "400: Holds"]
  tab.click("400: Holds")
  expect tab.texts(css(".source b")) == ["Ashby: Cases"]
  expect tab.texts(css(".precision span")) == ["As written, it holds between 395 and 405."]
  paste_revision(tab, "Rank,Town,Cases\n1,Elmton,430\n2,Ashby,403\n3,Oakham,91\nTotal,,924")
  expect verdicts(tab)[1] == "400: Holds"
  tab.reload()
  expect verdicts(tab)[1] == "400: Holds"
}

// An earlier page saved this, once it had confirmed that rank in bulk.
const rank_of_another_year: Str = embed "../testing/saved_work/rank_of_another_year.json"

test "saved work keeps a link that isn't a clear match today" {
  tab = open_saved(rank_of_another_year)
  expect verdicts(tab) == ["highest: Holds"]
    and copied_story(tab) == "Elmton had the highest count in 2026."
}

// An earlier page saved this, once it had confirmed all three in bulk.
const figures_ruled_out: Str = embed "../testing/saved_work/figures_ruled_out.json"

test "saved work keeps the links that would wait today" {
  tab = open_saved(figures_ruled_out)
  expect verdicts(tab) == ["412: Holds", "412: Holds", "2026: Holds"]
  expect copied_story(tab)
    == "Ashby had 412 cases in 2025.\n\nElmton had 412 cases.\n\nOakham had 2026."
}

const before_marks: Str = embed "../testing/saved_work/before_marks.json"

test "work that was saved before there were marks opens with its links, and can be marked" {
  tab = open_saved(before_marks)
  mark(tab, "leads", "leads", "highest")
  expect verdicts(tab) == ["leads: Proposed", "412: Broken", "95: Holds"]
  expect copied_story(tab) == "Ashby leads with 412 cases. Oakham had 95."
}

// Today's work mustn't be taken for an earlier page's, and mended.
test "a rounding that the editor chooses is still there after a reload" {
  tab = link_story("Cases in Ashby fell up to 100.", cases(ashby: 200))
  paste_revision(tab, cases(ashby: 210))
  tab.click("fell up to 100: Broken")
  tab.type("Rounding", "To the nearest 100")
  tab.reload()
  expect verdicts(tab) == ["fell up to 100: Holds"]
}

test "a new link to a name that looks like a position keeps it after a reload" {
  tab = link_story("It made 352.", "Rank,Film,Gross\n1,Barbie,412\n2,1,352\n3,Dune,91")
  tab.reload()
  expect verdicts(tab) == ["352: Holds"]
}
