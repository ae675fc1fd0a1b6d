import ../testing/samples { cases_and_jobless, change_in, said, table_of }

fn worked(words: Str, of: Source) -> Text {
  working(of.value(table_of(cases_and_jobless)), said(words))
}

test "a title says each name once" {
  expect title(change_in("Ash")) == "Ash: Cases 2025 to Cases 2026"
  expect title(:share(:cell("Ash", "Cases"), :total("Cases"))) == "Ash: share of all Cases"
  expect title(:rank("Ash", :column("Cases"), :bottom)) == "Ash: Cases, from the bottom"
}

test "the working follows the wording" {
  expect worked("rose 105%", change_in("Ash")) == "200 → 410 = +105%"
  expect worked("doubled", change_in("Ash")) == "200 → 410 = 2.05×"
  expect worked("rose", change_in("Ash")) == "200 → 410 = +210"
  expect worked("half", :share(:cell("Yew", "Cases 2026"), :cell("Oak", "Cases 2026")))
    == "70 ÷ 168 = 41.66…%"
  expect worked("highest", :rank("Elm", :column("Cases 2026"), :top)) == "2nd of 4, behind Ash"
}

test "a number is shown exactly, or cut short with a sign that it goes on" {
  expect number(Ratio(12_499, 1000), places: 2) == "12.49…"
  expect number(Ratio(-12_000_050, 100)) == "−120,000.5"
  expect number(Ratio.whole(100)) == "100" and number(Ratio.whole(0)) == "0"
}
