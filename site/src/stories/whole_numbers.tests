// A claim has to take in the whole of the number that was written.
import ./checking { corrected, verdicts }

fn homes(ashby: Int) -> Text { "Town,Homes\nAshby,{ashby}\nElmton,7000\nOakham,9000" }

test "two hundred and forty is one figure, and is judged to its last digit" {
  text = "Two hundred and forty homes are in Ashby."
  expect verdicts(text, homes(240), homes(160)) == ["Two hundred and forty: Broken"]
  expect corrected(text, homes(240), homes(310)) == "310 homes are in Ashby."
}
