import ../testing/samples { cases_and_jobless, cases_in, change_in, said, table_of }
import ../words/sentences { Span }

// The claim is the part of the paragraph that's in square brackets.
fn proposed(marked: Str, text: Str = cases_and_jobless) -> List<Proposal> {
  story = marked.replace("[", "").replace("]", "")
  span = Span { start: marked.cut('[').0.size, end: marked.cut(']').0.size - 1 }
  sentence =
    sentences.sentences(story).first_where(it => it.has(span.start)) else panic("it's in one")
  from = table_of(text)
  named = naming.rows_in(story, from, none)
  around = Context(story, span, sentence, Span { start: 0, end: story.size }, named)
  Search(from, named).propose(said(span.of(story)), around)
}

fn sources(marked: Str, text: Str = cases_and_jobless) -> List<Source> {
  proposed(marked, text: text).map(proposal => proposal.link.source)
}

test "a cell, a total, a share, a change and a rank are each proposed" {
  expect sources("Elm had [352].") == [:amount(cases_in("Elm", 2026))]
  expect sources("In 2026 there were [1,000].")[0] == :amount(:total("Cases 2026"))
  expect sources("Ash had [41%] of them.") == [:share(cases_in("Ash", 2026), :total("Cases 2026"))]
  expect sources("Cases [doubled] in Ash.") == [change_in("Ash")]
  expect sources("Yew had the [steepest fall].")[0] is :rank("Yew", :percent_change(_), :top)
}

test "every source that fits is proposed, and the row that's named comes first" {
  jobless = ["Elm", "Oak"].map(town => Source.amount(:cell(town, "Jobless (%)")))
  expect sources("Elm's rate was [6.1%].") == jobless
  expect sources("Oak did badly. Its rate was [6.1%].") == jobless.reversed()
  expect sources("Unlike Elm, Oak had [6.1%].") == jobless.reversed()
}

test "a direction word rules out a change the other way, and a bare figure doesn't" {
  expect sources("Cases [rose 12%].") == [change_in("Oak")]
  expect sources("Cases [fell 12%].") == [change_in("Elm")]
  expect proposed("Elm fell last year, by [12%].").map(it => it.link)
    == [Link { source: change_in("Elm"), is_reversed: true }, Link { source: change_in("Oak") }]
}

test "a match in a row that the story doesn't name isn't anchored" {
  expect proposed("She waited [70] days.").map(it => it.is_anchored) == [false]
  expect proposed("Yew had [70].").map(it => it.is_anchored) == [true]
  expect proposed("She has [four] children.").map(it => it.is_anchored) == [false]
  expect proposed("There are [four] towns.").map(it => it.is_anchored) == [true]
}

test "a round figure is exact if it can be, and rounded if it must be" {
  text = "Town,Homes\nAsh,12000\nElm,12040\nOak,45300"
  expect proposed("Ash has [12,000]", text: text).map(it => it.link.rounded_zeros) == [0, 2]
  expect proposed("[12,000]", text: text).map(it => it.link.rounded_zeros) == [0, 2]
  expect proposed("[45,000]", text: text).map(it => it.link.rounded_zeros) == [3]
  expect proposed("[50,000]", text: text).is_empty()
  expect sources("[about 12,000]", text: text).size == 2
}

test "one row is compared with another that's named beside it" {
  expect sources("Elm had [five times] as many as Yew.")
    == [:change(cases_in("Yew", 2026), cases_in("Elm", 2026))]
}

test "a story about a run of years is about the last of them" {
  text = "Year,Visits\n2024,90\n2025,80\n2026,100"
  expect sources("It's the [highest] on record.", text: text)
    == [:rank("2026", :column("Visits"), :top)]
  expect sources("Visits [rose 25%].", text: text)
    == [:change(:cell("2025", "Visits"), :cell("2026", "Visits"))]
}

test "a verb by itself is about its subject" {
  expect sources("In Elm, cases [fell].") == [change_in("Elm")]
  expect sources("In Elm, cases [rose].").is_empty()
}

test "an exact match in a row that isn't named doesn't hide a rounded one in a row that is" {
  text = "Town,Homes\nAsh,12000\nElm,12040\nOak,45300"
  expect sources("Elm has [12,000].", text: text)
    == ["Elm", "Ash"].map(town => Source.amount(:cell(town, "Homes")))
}

test "a hedged percentage is held to its last digit, unless only a rounder reading matches" {
  text = "Town,Turnout (%)\nAsh,39.6\nElm,68.2"
  expect proposed("Ash had [nearly 40%].", text: text)[0].link.rounded_zeros == 0
  expect proposed("Elm had [nearly 70%].", text: text)[0].link.rounded_zeros == 1
}

test "votes are added across candidates, and turnout is left out of it" {
  text = "Ward,Rivera,Chen,Voted\nAsh,4100,5200,39.6\nElm,9623,8777,51\nTotal,13723,13977,46.5"
  expect sources("Elm cast [18,400].", text: text) == [:amount(:across("Elm", ["Rivera", "Chen"]))]
  expect sources("In Elm she won [52.3%].", text: text)[0]
    is :share(:cell("Elm", "Rivera"), :across(_, _))
}

test "in a long table, calculations are tried on the rows that the story names" {
  text =
    "Ward,2025,2026\n{List.filled_by(5001, n => "Ward {n},{100 + n},{200 + 2 * n}").join("\n")}"
  expect sources("Ward 7 [doubled].", text: text) == [
    :change(:cell("Ward 7", "2025"), :cell("Ward 7", "2026")),
    :change(:total("2025"), :total("2026")),
  ]
}

// Each column counts another thing, so any may be a part of a larger one.
fn census(rows: Int, columns: Int) -> Table {
  headings =
    List.filled_by(columns, at => "Thing {Char(u8(97 + at % 26))}x{Char(u8(97 + at / 26))}")
  lines = List.filled_by(
    rows,
    row => "Ward {row},{List.filled_by(columns, at => "{200 + row + at}").join(",")}",
  )
  table_of("Ward,{headings.join(",")}\n{lines.join("\n")}")
}

test "a wide table's shares aren't all worked out, for rows that the story doesn't name" {
  expect Search(census(50, 100), ["Ward 7"]).entries.size < 50_000
}

// The page works out about 50,000 in a second.
test "a table of any shape takes little work, and is searched in full or else says so" {
  (rows, columns) =
    each((10, 10), (100, 20), (30, 50), (100, 40), (60, 70), (12, 150), (2000, 3), (4000, 3))
  from = census(rows, columns)
  search = Search(from, ["Ward 7"])
  expect search.entries.size < 75_000
  last_share =
    Source.share(:cell("Ward {rows - 1}", "Thing axa"), :cell("Ward {rows - 1}", "Thing bxa"))
  expect search.entries.any(entry => entry.source == last_share) != search.is_partial
  if rows * columns <= 1500 { expect not search.is_partial }
}
