// A table and some shorthand for the tests of this folder.
import ../tables/reader
import ../tables/table { Table }
import ../words/wording { Wording }

pub const towns = """
  Town,Cases 2025,Cases 2026,Jobless (%)
  Ash,200,410,4.5
  Elm,400,352,6.1
  Oak,150,168,6.1
  Yew,250,70,2.0
  """

pub fn table_of(text: Str) -> Table {
  reader.read(text) catch e { panic("{e.message()}") }
}

pub fn said(words: Str) -> Wording { wording.parse(words) else panic("{words} is a claim") }
