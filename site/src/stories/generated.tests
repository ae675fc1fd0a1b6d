// Stories that are put together from parts, so that what's true of them is known without reading
// them. Each goes through the finder, the search and the review, as it does on the page.
import ../links/fixtures { table_of }
import ../proposals/proposals { Search }
import ./editing
import ./review { Item }
import ./story { Story }

fn cases(ashby: Int) -> Text {
  "Town,Cases 2025,Cases 2026\nAshby,300,{ashby}\nElmton,520,352\nOakham,77,91"
}

fn reviewed(of: Story, original: Str, revised: Str) -> List<Item> {
  (from, all) = (table_of(original), review.mentions(of))
  rows = proposals.rows_named(from, of.text())
  review.review(
    of,
    all,
    review.propose(of.text(), all, rows, Search(from, rows), none),
    table_of(revised),
  )
}

// The editor takes the first proposal for each claim that has one.
fn linked(text: Str, original: Str) -> Story {
  var story = editing.rewrite(Story(), text, table_of(original))
  for item in reviewed(story, original, original) {
    if item.proposals.first() is some(best) { story.decide(item.index, :confirmed(best.link)) }
  }

  story
}

// The sentence's last claim, once Ashby's 400 cases have been revised.
fn last_claim(text: Str, ashby: Int) -> Item {
  reviewed(linked(text, cases(400)), cases(400), cases(ashby)).last()
    else panic("{text} has a claim")
}

fn one_of(choices: [Text], pick: u8) -> Text { choices[pick % choices.size] }

const figures: List<Text> = [
  "400", "33%", "33.3 per cent", "0.4 thousand", "four hundred", "100", "a third", "about 400",
  "33% more",
]

const spaces: List<Text> = [" ", "  ", "\u{a0}", " \t"]

test "a figure is proposed, judged and corrected the same with up to as without" (
  figure: u8,
  space: u8,
  ashby: u16,
) {
  lead = each("went", "add", "had", "rose", "were up", "were nearby", "had, thereof", "had:")
  (gap, rest) = (one_of(spaces, space), "{one_of(figures, figure)}, in all.")
  with_words = last_claim("Ashby's cases {lead}{gap}up{gap}to {rest}", ashby % 600)
  without = last_claim("Ashby's cases {lead} {rest}", ashby % 600)
  expect with_words.proposals == without.proposals and with_words.status == without.status
  expect with_words.corrections.map(words => words.replace("up to ", "")) == without.corrections
}

test "a whole number after up to holds for that number alone" (ashby: u16) {
  text = each("Up to 400 were in Ashby.", "ASHBY WENT UP TO 400", "Ashby had (up to 400).")
  revised = 390 + ashby % 20
  expect last_claim(text, revised).status == if revised == 400 { :holds } else { :broken }
}

test "a ceiling holds for any number that isn't over it" (space: u8, ashby: u16) {
  gap = one_of(spaces, space)
  words = each(
    "had a backlog of{gap}up to 400",
    "HAD A BACKLOG OF{gap}UP TO 400",
    "was hit by{gap}up to 400",
    "rose by{gap}up to 100",
    "had at most 400",
    "had no more than 400",
  )

  revised = 301 + ashby % 200
  expect last_claim("Ashby {words}.", revised).status.is_wrong == (revised > 400)
}
