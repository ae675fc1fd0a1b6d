// The bulk action leaves a quotation alone, whatever its marks.
import ../links/verdict { Link }
import ../testing/checking { fresh }
import ../testing/samples { cases, one_of, table_of }
import ./bulk

table Marks     | open: Str | close: Str | apostrophe: Str {
  single        | "'"       | "'"        | "'"
  double        | "\""      | "\""       | "'"
  curly_single  | "‘"       | "’"        | "’"
  curly_double  | "“"       | "”"        | "’"
  angled        | "«"       | "»"        | "’"
  spaced_angled | "« "      | " »"       | "’"
  half_curled   | "‘"       | "'"        | "'"
}

// A "#" is a figure, and a "^" is an apostrophe.
const remarks: List<Text> = [
  "Ashby had # cases", "# were in Ashby", "It^s clear that Ashby had #", "The towns^ worst was #",
  "Ashby^s # is the towns^ worst", "The U.S.^s worst is #", "It^s bad. Ashby had # there",
]

// The remark goes in place of each "~", between the marks "<" and ">". An "=" is a figure that's
// outside them.
const frames: List<Text> = [
  "<~,> she said of =.", "She said of =: <~.>", "She said:<~!> So = it is.", "<~>, she said of =.",
  "It was = (<~?>), she said.", "<…~—> she said of =.", "<~ now> and = aren^t the towns^ view.",
  "<~,> she said of =, <and ~.>", "<~.\n<~,> she said of =.", "<~.\n~,> she said of =.",
  "The towns^ leaders say it^s =.", "The U.S.^s = isn^t Ashby^s.",
]

data Passage { marks: Marks, frame: u8, remark: u8, ends_paragraph: Bool }

fn Passage.text(self, outside: Int) -> Text {
  words = one_of(frames, @frame)
    .replace("~", one_of(remarks, @remark))
    .replace("<", @marks.open)
    .replace(">", @marks.close)
    .replace("^", @marks.apostrophe)
    .replace("#", "412")
    .replace("=", "{outside}")

  "{words}{if @ends_paragraph { "\n\n" } else { " " }}"
}

test "accepting all the corrections changes every figure outside a quotation, and none inside" (
  passages: List<Passage>,
) {
  few = passages[..min(passages.size, 4)]
  original = cases()
  var story = fresh(few.map(it => it.text(412)).join(""), original)
  for index in 0..story.claims.size {
    if story.claims[index].words != "412" { continue }
    story.decide(index, :confirmed(Link { source: :amount(:cell("Ashby", "Cases 2026")) }))
  }

  bulk.accept_routine_corrections(edit story, table_of(original), table_of(cases(ashby: 405)))
  expect story.text() == few.map(it => it.text(405)).join("")
}
