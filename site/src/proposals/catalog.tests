import ../testing/samples { cases_and_jobless, table_of }

fn sources_of(text: Str, unit: Unit, size: F64) -> List<Source> {
  from = table_of(text)
  shape = Layout.of(from)
  catalog(from, shape, shape.rows)
    .filter(entry => entry.unit == unit and (entry.size - size).abs() < 0.001)
    .map(entry => entry.source)
}

test "cells, totals, shares and changes are listed" {
  expect sources_of(cases_and_jobless, :plain, 352.0) == [:amount(:cell("Elm", "Cases 2026"))]
  expect sources_of(cases_and_jobless, :plain, 610.0)
    == [:amount(:across("Ash", ["Cases 2025", "Cases 2026"]))]
  expect sources_of(cases_and_jobless, :percent, 41.0)
    == [:share(:cell("Ash", "Cases 2026"), :total("Cases 2026"))]
  expect sources_of(cases_and_jobless, :times, 2.05)
    == [:change(:cell("Ash", "Cases 2025"), :cell("Ash", "Cases 2026"))]
}

test "rates aren't added up, and unlike columns aren't compared" {
  expect sources_of(cases_and_jobless, :plain, 18.7).is_empty()
  expect sources_of(cases_and_jobless, :plain, 4.5 - 410.0).is_empty()
}

test "a change runs forward in time, whichever way the table does" {
  expect sources_of("Year,N\n2026,150\n2025,120", :percent, 25.0)
    == [:change(:cell("2025", "N"), :cell("2026", "N"))]
  expect sources_of("Town,2026,2025\nAsh,150,120\nElm,700,900", :percent, 25.0)
    == [:change(:cell("Ash", "2025"), :cell("Ash", "2026"))]
}

test "a total row is listed once" {
  expect sources_of("Town,N\nAsh,500\nElm,300\nTotal,800", :plain, 800.0) == [:amount(:total("N"))]
}

test "a column of proportions can be given in percent" {
  expect sources_of("Town,Rate\nAsh,0.125\nElm,0.3", :percent, 12.5)
    == [:proportion(:cell("Ash", "Rate"))]
}
