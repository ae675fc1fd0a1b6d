import ../testing/samples { revision_of }
import ./source { Move }

const original = "Town,A,B\nAsh,1,2\nElm,0,9\nOak,3,4\nYew,,5\nFir,0,0\nBox,2,2"

// The rows that stop it, those that are blank, and those that have no percentage.
fn gaps_in(of: Source, revised: Str) -> List<Text> {
  latest = revision_of(original, revised)
  Gap.all.map(gap => rows_with(gap, of, latest).join(" "))
}

test "each row that stops a calculation is named, and so is each that it skips" {
  rises = Move { from: "A", to: "B", direction: :up }
  revised = "Town,A,B\nAsh,1,2\nElm,0,9\nOak,3,*\nYew,,\nFir,0,0\nBox,<5,2"
  expect gaps_in(:rank("Ash", :percent_change(rises), :top), revised) == ["Oak Box", "Yew", "Elm"]
  expect gaps_in(:rank("Ash", :difference(rises), :top), original) == ["", "Yew", ""]
  expect gaps_in(:move_count(rises), revised) == ["Oak Box", "Yew", ""]
  expect gaps_in(:share(:cell("Ash", "B"), :total("B")), revised) == ["Oak Yew", "", ""]
  expect gaps_in(:amount(:total("B")), "{revised}\nTotal,6,22") == ["", "", ""]
  expect gaps_in(:amount(:average("B")), "{revised}\nTotal,6,22") == ["Oak Yew", "", ""]
}
