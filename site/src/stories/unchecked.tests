import ../tables/table { Rename }
import ../testing/samples { revision_of, table_of }

const original = "Town,A,B\nAshby,1,2\nNorth Ashby,3,\nOakham,5,6\nEngland,9,8"
const text = "Ashby's up\nNorth Ashby won. Oakham lost to Ashby. Oak Vale is new. England is fine."

// The first word of each sentence that names a changed or missing row.
fn listed(revised: Str, renames: [Rename] = []) -> Text {
  first = table_of(original, totals: ["England"])
  second = revision_of(original, revised, totals: ["England"], renames: renames)
  named = naming.rows_in(text, first, second)
  about_changes(text, named, first, second).map(span => "{span.of(text).cut(' ').0}").join(" ")
}

test "a sentence is listed if a row that it names has changed or gone" {
  (was, now, wanted) = each(
    ("Ashby,1,2", "Ashby,1,3", "Ashby's Oakham"),
    ("Ashby,1,2", "Ashby,*,2", "Ashby's Oakham"),
    ("Ashby,1,2\n", "", "Ashby's Oakham"),
    ("Ashby,3,", "Ashby,3,4", "North"),
    ("Oakham,5,6", "Oakham,5,6\nOakham,5,7", "Oakham"),
    ("England,9,8", "England,9,9", "England"),
    ("Town,A,B", "Town,A,C", "Ashby's Oakham England"),
  )

  expect listed(original.replace(was, now)) == wanted
}

test "a new order, a new row or column, or a number that's written afresh changes no row" {
  revised =
    "Town,C,B,A\nOak Vale,1,1,1\nOAKHAM,0,6.0,5\nAshby,0,2,1\nNorth Ashby,0,,3\nEngland,1,8,9"
  expect listed(revised) == ""
}

test "a renamed row is missing until she says so, and then goes by either name" {
  renamed = [Rename { axis: :row, original: "Oakham", revised: "Oak Vale" }]
  expect listed(original.replace("Oakham", "Oak Vale")) == "Oakham"
  expect listed(original.replace("Oakham", "Oak Vale"), renames: renamed) == ""
  expect listed(original.replace("Oakham,5", "Oak Vale,4"), renames: renamed) == "Oakham Oak"
}
