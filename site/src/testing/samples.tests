// The tables that tests share, and shorthand for reading them.
import ../links/source { Source, Term }
import ../tables/reader
import ../tables/table { Rename, Table }
import ../words/wording { Wording }

// A table of three towns and one year.
pub const towns = "Town,Cases\nAshby,412\nElmton,352\nOakham,91"

// A table of three towns, any of whose cells for 2026 can be revised.
pub fn cases(ashby: Int = 412, elmton: Int = 352, oakham: Int = 91) -> Text {
  "Town,Cases 2025,Cases 2026\nAshby,300,{ashby}\nElmton,520,{elmton}\nOakham,77,{oakham}"
}

// January to May, which are written like "March 2026" unless other names are given.
pub fn jobs(months: Str = "January 2026,February 2026,March 2026,April 2026,May 2026") -> Text {
  cells = ["143000,4.0%", "151000,4.1%", "228000,4.2%", "177000,4.2%", "139000,4.3%"]
  rows = List.filled_by(5, at => "{months.split(',').list()[at]},{cells[at]}")
  "Month,Jobs added,Unemployment rate\n{rows.join("\n")}"
}

// Oakham only has a row if it's given a number.
pub fn homes(ashby: Int, elmton: Int = 7000, oakham: Int? = none) -> Text {
  "Town,Homes\nAshby,{ashby}\nElmton,{elmton}{oakham.map(count => "\nOakham,{count}") else ""}"
}

// Two years of counts, and a column of rates that has a tie.
pub const cases_and_jobless = """
  Town,Cases 2025,Cases 2026,Jobless (%)
  Ash,200,410,4.5
  Elm,400,352,6.1
  Oak,150,168,6.1
  Yew,250,70,2.0
  """

pub fn cases_in(town: Str, year: Int) -> Term { :cell(town, "Cases {year}") }

pub fn change_in(town: Str) -> Source { :change(cases_in(town, 2025), cases_in(town, 2026)) }

pub fn table_of(text: Str, totals: [Text] = []) -> Table {
  reader.read(text, totals: totals) catch e { panic("{e.message()}") }
}

pub fn revision_of(
  original: Str,
  revised: Str,
  totals: [Text] = [],
  renames: [Rename] = [],
) -> Table {
  first = table_of(original, totals: totals)
  reader.read_revision(revised, first, totals: totals, renames: renames) catch e {
    panic("{e.message()}")
  }
}

pub fn said(words: Str) -> Wording { wording.parse(words) else panic("{words} is a claim") }

pub fn one_of(choices: [Text], pick: u8) -> Text { choices[pick % choices.size] }
