// A claim that isn't marked is never checked, and the page can give the all-clear in spite of it.
import ../testing/checking { verdicts }
import ../testing/samples { cases, one_of }
import ../words/wording

test "a headline's verb is checked, though it has a capital" {
  expect verdicts("Ashby's Cases Fell", cases(ashby: 188), cases()) == ["Fell: Broken"]
}

test "a total or a round figure that looks like a year is checked" {
  expect verdicts("There were 2050 cases.", cases(ashby: 1607), cases(ashby: 1500))
    == ["2050: Broken"]
  expect verdicts("Ashby had nearly 2000.", cases(ashby: 1960), cases(ashby: 2100))
    == ["nearly 2000: Broken"]
}

const headlines: List<Text> = [
  "cases rose in ashby", "ashby's cases have risen", "cases jumped in ashby, records show",
  "ashby's cases doubled", "cases grew by a third in ashby", "ashby had the highest count",
]

test "a headline has the same verdicts whatever its capitals" (pick: u8, ashby: u16) {
  words = one_of(headlines, pick)
  (original, revised) =
    (cases(ashby: if words.contains("third") { 400 } else { 600 }), cases(ashby: ashby % 700))
  in_title_case = words.words().list().map(word => wording.capitalized(word)).join(" ")
  wanted = verdicts(words, original, revised).map(line => line.lower_ascii())
  for shown in [in_title_case, words.upper_ascii()] {
    expect verdicts(shown, original, revised).map(line => line.lower_ascii()) == wanted
  }
}

test "a cell, a total or a round figure has the same verdict without its comma" (drawn: u16) {
  ashby = 1300 + Int(drawn % 900)
  for (hedge, number) in [("", ashby), ("", ashby + 443), ("more than ", (ashby - 1) / 100 * 100)] {
    (original, revised) = (cases(ashby: ashby), cases(ashby: 900))
    with_comma = verdicts("Ashby had {hedge}{number.with_commas()}.", original, revised)
    expect verdicts("Ashby had {hedge}{number}.", original, revised)
      == with_comma.map(line => line.replace(number.with_commas(), "{number}"))
  }
}
