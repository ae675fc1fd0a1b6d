// A table whose first column gives each row's position, as the editor meets it on the page.
import test_tabs { BrowserTab, css }
import ./testing/pages { link_story, open_story, paste_revision, verdicts }

with test_tabs

const story = "Ashby had 412 cases."
const ranked = "Rank,Town,Cases\n1,Ashby,412\n2,Elmton,352\n3,Oakham,91\nTotal,,855"
const overtaken = "Rank,Town,Cases\n1,Elmton,430\n2,Ashby,412\n3,Oakham,91\nTotal,,933"
const swapped = "Rank,Town,Cases\n1,Elmton,412\n2,Ashby,352\n3,Oakham,91\nTotal,,855"

pub fn expect_link_to_ashby(tab: BrowserTab) {
  paste_revision(tab, overtaken)
  expect verdicts(tab) == ["412: Holds"]
  paste_revision(tab, swapped)
  tab.reload()
  tab.click("412: Broken")
  expect tab.texts(css(".offer")) == ["352"] and tab.texts(css(".source b")) == ["Ashby: Cases"]
}

test "in a ranked list with a total row, a link follows its town" {
  tab = open_story(story, ranked)
  tab.click("Confirm 1 clear match")
  expect_link_to_ashby(tab)
}

test "a link follows its row if two towns share a name, or a film's name is a number" {
  (text, cells, before, after) = each(
    (
      story,
      "Rank,Town,State,Cases\n#\n3,Elmton,PA,91\n4,Newby,PA,17",
      "1,Ashby,OH,412\n2,Elmton,OH,352",
      "1,Elmton,OH,430\n2,Ashby,OH,412",
    ),
    (
      "Barbie made 412.",
      "Rank,Film,Gross\n#\n3,Dune,91\n4,Wonka,17",
      "1,Barbie,412\n2,1917,352",
      "1,1917,430\n2,Barbie,412",
    ),
  )

  tab = link_story(text, cells.replace("#", before))
  paste_revision(tab, cells.replace("#", after))
  expect verdicts(tab) == ["412: Holds"]
}
