// However a table is labeled or its numbers are written, they come to the same.
import ./checking { one_of, verdicts }

const summaries: List<Text> = [
  "Subtotal", "SUBTOTALS", "North subtotal", "Sub-total", "Average", "Average of all towns",
  "Average (weighted)", "Mean for the county", "\"Median, all towns\"",
]

const places: List<Text> = [
  "All other towns", "All others", "All Other", "All Saints", "Mean Street", "Other",
  "All remaining",
]

test "a total and a rank count every place, and no summary" (
  summary: u8,
  place: u8,
  count: u8,
  has_total: Bool,
) {
  last = "{one_of(places, place)},{300 + 2 * Int(count)}"
  total = 1511 + 2 * Int(count)
  original = "Town,Cases\nAshby,1200\nElmton,11\n{last}"
  revised =
    "{original}\n{one_of(summaries, summary)},1211{if has_total { "\nTotal,{total}" } else { "" }}"
  text = "There were {total.with_commas()}. Ashby had the most, and Elmton was third highest."
  expect verdicts(text, original, revised)
    == ["{total.with_commas()}: Holds", "most: Holds", "third highest: Holds"]
}
