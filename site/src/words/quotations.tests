// Whether each "#" in the text is inside a quotation.
fn quoted(text: Str) -> List<Bool> {
  all = find(text)
  List
    .filled_by(text.size, at => at)
    .filter(at => text[at] == '#')
    .map(at => all.any(quotation => quotation.has(at)))
}

test "a quotation that isn't closed runs to the end of its paragraph" {
  text = each(
    "He said “about #",
    "\"Yes,\" he said, \"#",
    "‘It’s #",
    "'It's #",
    "In the '90s, #",
    "«It had #",
    "»It had #«",
  )
  expect quoted("{text}.\nIt had #.") == [true, false]
}

test "a figure after a quotation, or among apostrophes, isn't in one" {
  text = each(
    "“Yes,” he said of #",
    "‘Yes,’ said the city’s #",
    "It's the towns' # and the U.S.' #, in the ’90s.",
    "It's 'bad' that # are the towns' own.",
    "'It had cases' she said of #, and 'deaths' too.",
    "A 12\" pipe has #.",
  )

  expect not quoted(text).has(true)
}

test "a mark that's followed by a comma ends its quotation, whatever the next paragraph has" {
  expect quoted("'It had # cases', she said of #.\n'Yes,' he said.") == [true, false]
}

test "an apostrophe doesn't cut a quotation short" {
  text = each(
    "'The towns' # cases,' she said of #.",
    "‘The towns’ # cases’ she said of #.",
    "'We're goin' to see #,' she said of #.",
    "'The towns' worst was #.\n'Yes,' she said of #.",
    "\"A 12\" pipe had #,\" she said of #.",
    "A 12\" pipe. \"It had #,\" she said of #.",
  )

  expect quoted(text) == [true, false]
}

test "one quotation may be inside another, and a mark may be badly spaced" {
  text = each(
    "“He said “no” to #,” she said of #.",
    "'He said \"no\" to #,' she said of #.",
    "\"'No' was said to #,\" she said of #.",
    "He said,\" It had #\" of #.",
    "He said\"It had #\" of #.",
    "He said ' it had # ' of #.",
  )

  expect quoted(text) == [true, false]
}

test "any text can be searched for quotations" (picks: List<u8>) {
  pieces = ["'", "\"", "‘", "’", "“", "”", "«", "»", "s", "é", "1", " ", ",", "\n"]
  text = picks.map(pick => "{pieces[pick % pieces.size]}").join("")
  expect find(text).all(quotation => quotation.start <= quotation.end <= text.size)
}
