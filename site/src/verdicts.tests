// No claim can say what a view draws, nor that the desk hands the rules the latest table. So this
// reads each verdict off the page, and compares it with plain arithmetic on the revision.
import test_tabs { css }
import ./testing/pages { copied_story, link_story, paste_revision, verdicts }
import ./testing/samples { cases }

with test_tabs

// Each has a different kind of source, and is true of Ashby's 412, Elmton's 352 and Oakham's 91.
const claims: List<Text> = ["412", "48%", "rose 37%", "highest", "855", "285", "second-highest"]

fn story(words: [Text]) -> Text {
  """
    In 2026 Ashby had {words[0]}, or {words[1]} of all cases. Its cases {words[2]}.
    In 2026 Ashby had the {words[3]} count.
    There were {words[4]} in all. The average was {words[5]}.
    In 2026 Elmton had the {words[6]} count.
    """
}

fn rounded(top: Int, bottom: Int) -> Int { (2 * top + bottom) / (2 * bottom) }

fn place(own: Int, others: [Int]) -> Text {
  tie = if others.has(own) { "joint-" } else { "" }
  "{tie}{["", "second-", "third-"][others.count(other => other > own)]}highest"
}

fn true_words(ashby: Int, elmton: Int, oakham: Int) -> List<Text> {
  total = ashby + elmton + oakham
  [
    "{ashby}",
    "{rounded(100 * ashby, total)}%",
    "{if ashby > 300 { "rose" } else { "fell" }} {rounded(100 * (ashby - 300).abs(), 300)}%",
    place(ashby, [elmton, oakham]),
    total.with_commas(),
    "{rounded(total, 3)}",
    place(elmton, [ashby, oakham]),
  ]
}

// Each is a step from a change of verdict, or has a tie.
const revisions: List<(Int, Int, Int)> = [
  (412, 352, 91), (411, 353, 91), (413, 352, 90), (409, 352, 94), (412, 352, 92), (412, 352, 103),
  (412, 352, 104), (412, 412, 91), (412, 352, 352), (412, 352, 413), (189, 352, 91),
]

test "each verdict on the page is that of the latest table, and so is each correction" {
  set_time_limit(120s)
  (ashby, elmton, oakham) = revisions[each(0..revisions.size)]
  tab = link_story(story(claims), cases())
  paste_revision(tab, cases(ashby: 1, elmton: 2, oakham: 3))
  paste_revision(tab, cases(ashby: ashby, elmton: elmton, oakham: oakham))

  right = true_words(ashby, elmton, oakham)
  expect verdicts(tab) == List.filled_by(
    claims.size,
    at => "{claims[at]}: {if claims[at] == right[at] { "Holds" } else { "Broken" }}",
  )
  expect tab.texts(css(".proof del"))
    == List
      .filled_by(claims.size, at => at)
      .filter(at => claims[at] != right[at])
      .map(at => claims[at])
  expect tab.is_visible("Every linked claim holds") == (right == claims)

  // Ashby's count rose from 300, the total fell from 897, and the average from 299. A turn is left
  // for the editor, and so is a rank.
  if tab.count(css(".proof del")) > 1 {
    tab.click(css(".panel > header button"))
    is_left = [
      ashby <= 300,
      false,
      ashby < 300,
      true,
      ashby + elmton + oakham >= 897,
      ashby + elmton + oakham >= 3 * 299,
      true,
    ]
    expect copied_story(tab)
      == story(List.filled_by(claims.size, at => if is_left[at] { claims[at] } else { right[at] }))
  }

  for _ in 0..tab.count(css(".proof del")) {
    tab.click("Go through them")
    tab.press("1")
  }

  expect copied_story(tab) == story(right)
}
