// However a table is labeled or its numbers are written, they come to the same.
import ../links/explain
import ../testing/checking { review_in, verdicts }
import ../testing/samples { one_of, table_of }
import ./editing
import ./story { Story }

const summaries: List<Text> = [
  "Subtotal", "SUBTOTALS", "North subtotal", "Sub-total", "Average", "Average of all towns",
  "Average (weighted)", "Mean for the county", "\"Median, all towns\"",
]

const places: List<Text> = [
  "All other towns", "All others", "All Other", "All Saints", "Mean Street", "Other",
  "All remaining",
]

test "a total and a rank count every place, and no summary" (
  summary: u8,
  place: u8,
  count: u8,
  has_total: Bool,
) {
  last = "{one_of(places, place)},{300 + 2 * Int(count)}"
  total = 1511 + 2 * Int(count)
  original = "Town,Cases\nAshby,1200\nElmton,11\n{last}"
  revised =
    "{original}\n{one_of(summaries, summary)},1211{if has_total { "\nTotal,{total}" } else { "" }}"
  text = "There were {total.with_commas()}. Ashby had the most, and Elmton was third highest."
  expect verdicts(text, original, revised)
    == ["{total.with_commas()}: Holds", "most: Holds", "third highest: Holds"]
}

// Each claim's sources, with the last row called "Total" whatever its name is.
fn sources_under(name: Str, cells: Str, text: Str) -> List<List<(Text, Bool, Int)>> {
  from = table_of(cells.replace("#", name), totals: [name])
  review_in(editing.rewrite(Story(), text, from), from, from).map(item => {
    item.proposals.map(
      it => (explain.title(it.link.source).replace(name, "Total"), it.is_anchored, it.score)
    )
  })
}

test "a row that's marked as the total gives the same sources as one that's named so" (drawn: u8) {
  (ashby, rate) = (400 + Int(drawn), 4 + Int(drawn % 5))
  cells = "Town,Cases,Jobless\nAshby,{ashby},9\nElmton,352,3\n#,{ashby + 352},{rate}"
  text =
    "It had {ashby + 352}, or {rate}%, not 12. Ashby had the most, over half. The average was 6."
  expect sources_under("Wessex", cells, text) == sources_under("Total", cells, text)
}

// Writes an English number as it would be in a table of decimal commas, if this is one.
fn styled(english: Str, has_decimal_commas: Bool) -> Text {
  if not has_decimal_commas { return english }
  english.replace(",", "_").replace(".", ",").replace("_", ".")
}

test "a number that a revision doesn't change is never called broken, however it's written" (
  whole: u16,
  has_decimal_commas: Bool,
) {
  (part, is_retyped) = each(("", false), (".5", false), (".5", true), (".25", true))
  others = each("4.5", "4")
  words = "{(1001 + 2 * Int(whole)).with_commas()}{part}"
  own = styled(words, has_decimal_commas)
  cell = if is_retyped { styled(words.replace(",", ""), not has_decimal_commas) } else { own }
  (before, after) = (styled("4.5", has_decimal_commas), styled(others, has_decimal_commas))
  found = verdicts(
    "Ashby had {words}.",
    "Town;N\nAshby;{own}\nElmton;{before}\nOakham;{before}",
    "Town;N\nAshby;{cell}\nElmton;{after}\nOakham;{after}",
  )

  expect found == ["{words}: Holds"] or (is_retyped and found == ["{words}: Can't be checked"])
}

test "one mistyped cell in a revision is unreadable, and doesn't change how the table is read" {
  typo = each("12,04", "120,4")
  expect verdicts("Ashby had 1,204.", "Town;N\nAshby;1204\nElm;9", "Town;N\nAshby;{typo}\nElm;9")
    == ["1,204: Can't be checked"]
}
