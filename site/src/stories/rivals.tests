// A figure that's in two cells has two possible sources, whatever else is in the table.
import ./checking { reviewed }
import ./editing
import ../links/fixtures { table_of }
import ./story { Story }

fn is_clear(text: Str, cells: Str) -> Bool {
  reviewed(editing.rewrite(Story(), text, table_of(cells)), cells, cells)[0].is_clear()
}

test "a cell is a rival though its heading is repeated, or its column is mostly suppressed" {
  expect is_clear("Ashby had 412.", "Town,A,B\nAshby,412,9\nElm,3,5")
  expect not is_clear("Ashby had 412.", "Town,A,B,B\nAshby,412,412,3\nElm,3,7,9")
  expect not is_clear("Ashby had 412.", "Town,A,B\nAshby,412,412\nElm,3,<5\nOak,9,<5")
}
