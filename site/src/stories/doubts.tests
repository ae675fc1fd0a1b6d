// Nothing is confirmed for the editor against what its own sentence says.
import ../links/source { Source }
import ../tables/reader
import ../tables/table { Rename }
import ../testing/checking { after_linking, pasted, reviewed }
import ../testing/samples { one_of, table_of }
import ./editing
import ./repeats
import ./story { Story }

const places: List<Text> = ["Ashby", "North Ashby", "Elmton", "Oakham", "England Total"]

const cells = """
  Town,Cases 2025,Cases 2026
  Ashby,300,412
  North Ashby,1100,1277
  Elmton,520,352
  Oakham,77,91
  England Total,2397,2532
  """

const ashby = Source.amount(:cell("Ashby", "Cases 2026"))

// Each has a figure, its source, and the towns that the source is about, unless that's all of them.
// The page proposes some of these wherever the figure is, and others nowhere.
const figures: List<(Text, Source, List<Text>)> = [
  ("412", ashby, ["Ashby"]),
  ("1,277", :amount(:cell("North Ashby", "Cases 2026")), ["North Ashby"]),
  ("16.3%", :share(:cell("Ashby", "Cases 2026"), :total("Cases 2026")), ["Ashby"]),
  ("37.3%", :change(:cell("Ashby", "Cases 2025"), :cell("Ashby", "Cases 2026")), ["Ashby"]),
  ("764", :amount(:sum(["Ashby", "Elmton"], "Cases 2026")), ["Ashby", "Elmton"]),
  (
    "321",
    :change(:cell("Oakham", "Cases 2026"), :cell("Ashby", "Cases 2026")),
    ["Ashby", "Oakham"],
  ),
  (
    "22.1%",
    :share(:cell("Oakham", "Cases 2026"), :cell("Ashby", "Cases 2026")),
    ["Ashby", "Oakham"],
  ),
  ("2,532", :amount(:total("Cases 2026")), []),
  ("533", :amount(:average("Cases 2026")), []),
]

// Which claims are confirmed, once the editor has linked the first to this source.
fn confirmed_with(text: Str, found: Source, original: Str) -> List<Bool> {
  after_linking(text, found, original, original).claims.map(it => it.decision is :confirmed(_))
}

test "a repeat follows just if its sentence names no row, or its source isn't only about others" (
  pick: u8,
  before: u8,
  picks: [u8; 2],
) {
  (figure, found, about) = figures[pick % figures.size]
  named = picks.map(each => one_of(places + ["it", "it", "it"], each))
  text = "It was {figure}. {one_of(places, before)} is near. So {named[0]} had {figure}, said {named[1]}."
  others =
    named.filter(name => name != "it" and not (name == places[4] and found is :share(_, :total(_))))
  follows = others.is_empty() or about.is_empty() or named.any(name => about.has(name))
  expect confirmed_with(text, found, cells) == [true, follows]
}

test "naming the total doesn't hold up a row's share of it, nor excuse naming another row" {
  (repeat, follows) =
    each(("It has 48% of the total.", true), ("Elmton has 48% of the total.", false))
  share = Source.share(:cell("Ashby", "Cases"), :total("Cases"))
  original = "Town,Cases\nAshby,412\nElmton,352\nOakham,91\nTotal,855"
  expect confirmed_with("Ashby has 48%. {repeat}", share, original) == [true, follows]
}

test "a row that has been renamed is the same row under either name" {
  (original, text) = (table_of(cells), "It was 412. {each("Ashby", "Ashford")} had 412.")
  renames: List<Rename> = [Rename { axis: :row, original: "Ashby", revised: "Ashford" }]
  latest = reader.read_revision(cells.replace("\nAshby", "\nAshford"), original, renames: renames)
  var story = editing.rewrite(Story(), text, original)
  items = reviewed(story, cells, cells)
  story.decide(0, :confirmed(items[0].proposals[0].link))
  expect repeats.confirm(edit story, [0], items, original, latest) == 1
}

// Whether it's a number that could be a year, if it's in range.
const spellings: List<(Text, Bool)> = [
  ("#", true), ("rose by #", true), ("a # rise", true), ("$#", false), ("@", false),
]

type NearYears = Int where 1790 <= it <= 2110

test "a number that could be a year is never a clear match or a repeat, and has no repeats" (
  drawn: NearYears,
  picks: [u8; 2],
) {
  number = each(drawn, 1799, 1800, 2100, 2101)
  [(first, is_first_bare), (second, is_second_bare)] = picks.map(pick => {
    (words, is_bare) = spellings[pick % spellings.size]
    (words.replace("#", "{number}").replace("@", number.with_commas()), is_bare)
  }) else panic("there are two")

  in_range = 1800 <= number <= 2100
  original = "Town,Change\nAshby,{number}\nElmton,700000\nOakham,900000"
  text = "Ashby had {first}.\n\nIt had {second}."
  [lead, _] = pasted(text, original) else panic("there are two claims")
  expect lead.proposals.size == 1 and lead.is_clear() == not (in_range and is_first_bare)

  is_same_unit = first.has('$') == second.has('$')
  expect confirmed_with(text, lead.proposals[0].link.source, original)
    == [true, is_same_unit and not (in_range and (is_first_bare or is_second_bare))]
}

test "such a number is no year if it has a unit or a hedge" {
  words = each("2026%", "about 2026", "2026 or more")
  original = "Town,Growth{if words.has('%') { " (%)" } else { "" }}\nAshby,2026\nElmton,700000"
  text = "Ashby had {words}.\n\nIt had {words}."
  lead = pasted(text, original)[0]
  expect lead.is_clear()
    and confirmed_with(text, lead.proposals[0].link.source, original) == [true, true]
}

// What may come between a figure and a year, and whether the year is still that figure's.
const joints: List<(Text, Bool)> = [
  (" in", true),
  (" cases in", true),
  (" of the town's flu-like cases in March", true),
  (" new\u{a0}cases at its café during", true),
  (", more than in", false),
  (" cases; in", false),
  (" (as in", false),
  (" — as in", false),
  (" cases. In", false),
  (" cases\n\nIn", false),
  (" cases against 77 in", false),
  (" cases and rose in", false),
]

// Each has a figure, its source, and the years in that source's headings.
const dated_figures: List<(Text, Source, List<Text>)> = [
  ("412", ashby, ["2026"]),
  ("305", :amount(:cell("Ashby", "Cases 2025")), ["2025"]),
  ("35.1%", :change(:cell("Ashby", "Cases 2025"), :cell("Ashby", "Cases 2026")), ["2025", "2026"]),
  ("6,001", :amount(:cell("Ashby", "Homes")), []),
]

test "a figure is a clear match or a repeat just if no other heading's year comes after it" (
  figure: u8,
  joint: u8,
  year: u8,
  is_year_a_cell: Bool,
) {
  (words, found, years) = dated_figures[figure % dated_figures.size]
  (between, is_attached) = joints[joint % joints.size]
  given = one_of(["2019", "2024", "2025", "2026"], year)
  original = """
    Town,Deaths 2024,Cases 2025,Cases 2026,Homes
    Ashby,3,305,412,6001
    Elmton,9,7000,{if is_year_a_cell { given } else { "7000" }},90000
    """

  is_ruled_out = is_attached and given != "2019" and not years.is_empty() and not years.has(given)
  sentence = "Ashby had {words}{between} {given}."
  item = pasted(sentence, original)[0]
  expect item.proposals.map(it => it.link.source) == [found] and item.is_clear() != is_ruled_out
  expect confirmed_with("It was {words}. {sentence}", found, original)[1] != is_ruled_out
}

test "a repeat that has no proposal is held to its year too" {
  gap = Source.change(:cell("Oakham", "Cases 2026"), :cell("Ashby", "Cases 2026"))
  year = each(2025, 2026)
  expect confirmed_with("The gap is 321. It was 321 in {year}.", gap, cells) == [true, year == 2026]
}
