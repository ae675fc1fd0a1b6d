// Sentences with "up to", "up from" and the like. They're put together from parts, so that what's
// true of them is known without reading them.
import ../testing/checking { linked, reviewed }
import ../testing/samples { cases, one_of }
import ./attention
import ./review { Item }

// The sentence's last claim, once Ashby's 400 cases have been revised.
fn last_claim(text: Str, ashby: Int) -> Item {
  reviewed(linked(text, cases(ashby: 400)), cases(ashby: 400), cases(ashby: ashby)).last()
    else panic("{text} has a claim")
}

const figures: List<Text> = [
  "400", "33%", "33.3 per cent", "0.4 thousand", "four hundred", "100", "a third", "about 400",
  "33% more",
]

const spaces: List<Text> = [" ", "  ", "\u{a0}", " \t"]

test "a figure is proposed, judged and corrected the same with up to as without" (
  figure: u8,
  space: u8,
  ashby: u16,
) {
  lead = each("went", "add", "had", "were up", "were nearby", "had, thereof", "had:")
  (gap, rest) = (one_of(spaces, space), "{one_of(figures, figure)}, in all.")
  with_words = last_claim("Ashby's cases {lead}{gap}up{gap}to {rest}", ashby % 600)
  without = last_claim("Ashby's cases {lead} {rest}", ashby % 600)
  expect with_words.proposals == without.proposals and with_words.status == without.status
  expect with_words.corrections.map(words => words.replace("up to ", "")) == without.corrections
}

test "a verb of rising with up to is read as it is with to" (figure: u8, space: u8, ashby: u16) {
  verb = each("climbed", "rose", "have risen", "jumped", "soared", "grew", "are climbing", "rises")
  (gap, rest) = (one_of(spaces, space), "{one_of(figures, figure)}, in all.")
  [with_words, without] = ["{verb}{gap}up{gap}to", "{verb} to"].map(words => {
    reviewed(
      linked("Ashby's cases {words} {rest}", cases(ashby: 400)),
      cases(ashby: 400),
      cases(ashby: ashby % 600),
    ).map(item => (item.words, item.proposals, item.status, item.corrections))
  }) else panic("there are two")

  expect with_words == without
}

test "a whole number after up to holds for that number alone" (ashby: u16) {
  text = each("Up to 400 were in Ashby.", "ASHBY WENT UP TO 400", "Ashby had (up to 400).")
  revised = 390 + ashby % 20
  expect last_claim(text, revised).status == if revised == 400 { :holds } else { :broken }
}

test "a ceiling holds for any number that isn't over it" (space: u8, ashby: u16) {
  gap = one_of(spaces, space)
  words = each(
    "had a backlog of{gap}up to 400",
    "HAD A BACKLOG OF{gap}UP TO 400",
    "was hit by{gap}up to 400",
    "rose by{gap}up to 100",
    "had at most 400",
    "had no more than 400",
  )

  revised = 301 + ashby % 200
  expect last_claim("Ashby {words}.", revised).status.is_wrong == (revised > 400)
}

const verbs: List<Text> = [
  "go", "goes", "going", "gone", "went", "edge", "edges", "edged", "edging", "tick", "ticks",
  "ticked", "ticking", "inch", "inches", "inched", "inching", "creep", "creeps", "crept", "creeped",
  "creeping", "move", "moves", "moved", "moving",
]

// Ways to say truly that Ashby went from 300 cases to this many.
fn accounts(ashby: Int, verb: Str, gap: Str) -> List<Text> {
  (way, capital) = if ashby > 300 { ("up", "Up") } else { ("down", "Down") }
  [
    "Ashby had {ashby} cases, {way}{gap}from 300.",
    "Ashby had {ashby} ({way}{gap}from last year).",
    "Ashby's cases were {way}{gap}from 300 to {ashby}.",
    "Ashby's cases {verb}{gap}{way}{gap}to {ashby}.",
    "Ashby's cases {verb} {way} from 300.",
    "Ashby's cases {if ashby > 300 { "rose" } else { "fell" }} to {ashby}.",
    "Ashby had {ashby}. {capital}{gap}from 300, it is.",
    "Ashby's cases {verb} {way} to {ashby}.".upper_ascii(),
  ]
}

test "a corrected sentence says which way the number really went, or is still wrong" (
  shape: u8,
  verb: u8,
  space: u8,
  step: i8,
) {
  written = each(412, 188)
  (word, gap) = (one_of(verbs, verb), one_of(spaces, space))
  text = one_of(accounts(written, word, gap), shape)
  revised = each(300 + Int(step), 300)
  var story = linked(text, cases(ashby: written))
  for item in reviewed(story, cases(ashby: written), cases(ashby: revised)) {
    if item.corrections.first() is some(best) { story.accept(item.index, best) }
  }

  wrong = attention.wrong_sentences(reviewed(story, cases(ashby: written), cases(ashby: revised)))
  expect wrong.is_empty() == (revised != 300)
  if revised != 300 {
    expect story.text() == one_of(accounts(revised, word, gap), shape)
  }
}
