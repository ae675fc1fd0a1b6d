// The sum of chosen rows, through the search and the review.
import ../links/source { Source }
import ../testing/checking { judged, linked, reviewed, sources }
import ../testing/samples { cases }
import ./warnings { Warning }

const northern = Source.amount(:sum(["Ashby", "Oakham"], "Cases 2026"))

test "a sum can't be checked without a number for each of its rows" {
  oakham = each("Oakham,77,*", "Oakham,77,", "Oakham,77,<5", "", "Oakham,77,91\nOakham,1,2")
  item = judged(northern, "503", cases(), cases(ashby: 380).replace("Oakham,77,91", oakham))
  expect item.status == :unknown and item.corrections.is_empty()
}

test "a sum doesn't need the other rows" {
  elmton = each("Elmton,520,*", "Elmton,520,3S2", "")
  expect judged(northern, "503", cases(), cases().replace("Elmton,520,352", elmton)).status
    == :holds
}

test "a sum gets the warning about a turn just if it no longer rose" {
  (cells, rows, column) = each(
    ("Town,2025,2026\nAshby,300,#\nElmton,520,352\nOakham,77,91", "Ashby+Oakham", "2026"),
    ("Quarter,Cases\nQ1,77\nQ2,300\nQ3,#\nQ4,91", "Q3+Q4", "Cases"),
    ("Town,Year,N\nA,2025,300\nB,2025,77\nA,2026,#\nB,2026,91", "A, 2026+B, 2026", "N"),
  )

  revised = each(200, 286, 287, 380)
  sum = Source.amount(:sum(rows.split('+').list().map(row => "{row}"), column))
  item = judged(sum, "503", cells.replace("#", "412"), cells.replace("#", "{revised}"))
  wanted: List<Warning> = if revised + 91 > 377 { [] } else { [:no_longer_rose] }
  expect item.corrections == ["{revised + 91}"] and item.warnings == wanted
}

// What's proposed for the story's last claim.
fn proposed(text: Str, cells: Str) -> List<Text> {
  sources(reviewed(linked(text, cells), cells, cells).last() else panic("{text} has a claim"))
}

const places: List<Text> = ["Ashby", "North Ashby", "Elmton", "Oakham"]

// Each set of rows has a sum that nothing else in the table comes to.
const digits = "Town,N\nAshby,11\nNorth Ashby,101\nElmton,1001\nOakham,10001\nTotal,11114"

test "a sum is proposed for exactly the rows that the sentence names, unless that's all" {
  (named, added) = (each(1..16), each(1..16))
  names = [0, 1, 2, 3].filter(at => (named >> at) & 1 == 1).map(at => places[at])
  sum = [0, 1, 2, 3].sum(at => if (added >> at) & 1 == 1 { 10.pow(at + 1) + 1 } else { 0 })
  found = proposed("Elmton is near. In total, {names.join(" and ")} had {sum}.", digits)
  wanted: List<Text> = if named == added and 2 <= names.size < 4 {
    ["{names.join(" + ")}: N"]
  } else {
    []
  }

  expect found.filter(title => title.has('+')) == wanted
}

test "a sum's change is proposed, however it's put" {
  words = each("rose 33%", "rose by 126", "rose by a third", "came to 1.3 times that", "rose")
  expect proposed("Ashby and Oakham together {words}.", cases())
    .has("Ashby + Oakham: Cases 2025 to Cases 2026")
}

test "a sum's share of another column is proposed, and rates aren't added up" {
  cells = "Town,Cases,Homes,Rate\nAshby,10,900,2.5\nElmton,5,7000,1\nOakham,60,100,3.1"
  expect proposed("Ashby and Oakham had 7.0%.", cells) == ["Ashby + Oakham: Cases out of Homes"]
  expect proposed("Ashby and Oakham had 5.6.", cells).is_empty()
}
