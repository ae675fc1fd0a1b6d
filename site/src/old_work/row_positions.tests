import ../links/source { Move }
import ../words/sentences { Span }

const original = "Rank,Film,Gross\n1,Barbie,412\n2,1,352\n2=,Dune,91\nTotal,,855"
const revised = "Rank,Film,Gross\n1,Dune II,500\n2,Barbie,412\n3,1,352\n4,Wonka,17\nTotal,,1281"

fn films() -> Positions {
  positions(original, revised) else panic("it was named by position")
}

// Every kind of source, with these two rows.
fn sources(one: Text, other: Text) -> List<Source> {
  (first, second) = (Term.cell(one, "Gross"), Term.cell(other, "Gross"))
  [
    :amount(first),
    :amount(:across(one, ["A", "B"])),
    :amount(:average("Gross")),
    :proportion(second),
    :share(:sum([one, other], "Gross"), :total("Gross")),
    :share(first, second),
    :change(second, first),
    :rank(other, :column("Gross"), :bottom),
    :move_count(Move { from: "A", to: "B", direction: :up }),
  ]
}

fn story_of(found: Source) -> Story {
  link = Link { source: found, is_reversed: true, rounded_zeros: 1 }
  Story("410", [(Span { start: 0, end: 3 }, Claim { decision: :confirmed(link) })])
}

test "every kind of link takes the original's names, even one that looks like a position" {
  wanted = sources("Barbie", "1")
  for at, saved in sources("1", "2") {
    expect films().relink(story_of(saved)) == story_of(wanted[at])
  }
}

test "a position that only the revision has takes its name there, and any other name is kept" {
  expect ["4", "Total", "9"].map(saved => films().name_at(saved)) == ["Wonka", "Total", "9"]
}

test "a row's saved rename is kept just if its name did change" {
  expect films().rename(Rename { axis: :row, original: "2=", revised: "1" })
    == Rename { axis: :row, original: "Dune", revised: "Dune II" }
  expect films().rename(Rename { axis: :row, original: "2", revised: "3" }) is none

  column = Rename { axis: :column, original: "1", revised: "2" }
  expect films().rename(column) == column
}

test "nothing is relinked in a table whose rows have the names that they had" {
  cells = each("Rank,Town,N\n1,Ash,5\n2,Elm,3", "Rank,N\n1,5\n2,3", "Week,N\n1,5\n2,3", "")
  expect positions(cells, cells) is none
}
