// Words that put a number on one side of a figure.
import ./checking { corrected, verdicts }

fn rates(ashby: Str) -> Text {
  "Town,Rate 2025 (%),Rate 2026 (%)\nAshby,5.2,{ashby}\nElmton,20,30"
}

test "a rate that fell below 5% is broken when it's revised to 5.1%" {
  text = "Ashby's rate fell below 5%."
  expect verdicts(text, rates("4.97"), rates("5.1")) == ["fell: Holds", "below 5%: Broken"]
  expect corrected(text, rates("4.97"), rates("5.1")) == "Ashby's rate fell below 6%."
}
