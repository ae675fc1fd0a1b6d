// The sum of chosen rows, through the search and the review.
import ../links/source { Source }
import ./checking { cases, judged }
import ./warnings { Warning }

const northern = Source.amount(:sum(["Ashby", "Oakham"], "Cases 2026"))

test "a sum can't be checked without a number for each of its rows" {
  oakham = each("Oakham,77,*", "Oakham,77,", "Oakham,77,<5", "", "Oakham,77,91\nOakham,1,2")
  item = judged(northern, "503", cases(412), cases(380).replace("Oakham,77,91", oakham))
  expect item.status == :unknown and item.corrections.is_empty()
}

test "a sum doesn't need the other rows" {
  elmton = each("Elmton,520,*", "Elmton,520,3S2", "")
  expect judged(northern, "503", cases(412), cases(412).replace("Elmton,520,352", elmton)).status
    == :holds
}

test "a sum gets the warning about a turn just if it no longer rose" {
  (cells, rows, column) = each(
    ("Town,2025,2026\nAshby,300,#\nElmton,520,352\nOakham,77,91", "Ashby+Oakham", "2026"),
    ("Quarter,Cases\nQ1,77\nQ2,300\nQ3,#\nQ4,91", "Q3+Q4", "Cases"),
    ("Town,Year,N\nA,2025,300\nB,2025,77\nA,2026,#\nB,2026,91", "A, 2026+B, 2026", "N"),
  )

  revised = each(200, 286, 287, 380)
  sum = Source.amount(:sum(rows.split('+').list().map(row => "{row}"), column))
  item = judged(sum, "503", cells.replace("#", "412"), cells.replace("#", "{revised}"))
  wanted: List<Warning> = if revised + 91 > 377 { [] } else { [:no_longer_rose] }
  expect item.corrections == ["{revised + 91}"] and item.warnings == wanted
}
