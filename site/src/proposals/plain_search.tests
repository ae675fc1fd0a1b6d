// The search against a plain one, which lists every cell and calculation of a table of two years
// and tries each in whole numbers. It shares no arithmetic with the real one.
import ../links/source { Move, Source, Term }
import ../testing/samples { said, table_of }
import ../words/sentences { Span }
import ../words/trend { Direction }
import ./context { Context }
import ./proposals { Search }

// The counts are close together, so that a figure often has several sources.
type Count = Int where 101 <= it <= 140
data Town { before: Count, after: Count }
type Towns = List<Town> where it.size <= 5

data Sum { source: Source, top: Int, bottom: Int = 1 }

fn amounts(towns: [Town]) -> List<Sum> {
  (before, after) = (towns.sum(town => town.before), towns.sum(town => town.after))
  var all: List<Sum> = [
    Sum { source: :row_count, top: towns.size },
    Sum { source: moves(:up), top: towns.count(town => town.after > town.before) },
    Sum { source: moves(:down), top: towns.count(town => town.after < town.before) },
    Sum { source: :amount(:total("2025")), top: before },
    Sum { source: :amount(:total("2026")), top: after },
    Sum { source: :amount(:average("2025")), top: before, bottom: towns.size },
    Sum { source: :amount(:average("2026")), top: after, bottom: towns.size },
    Sum { source: :change(:total("2025"), :total("2026")), top: (after - before).abs() },
  ]

  for at, town in towns {
    all += [
      Sum { source: :amount(cell(at, 2025)), top: town.before },
      Sum { source: :amount(cell(at, 2026)), top: town.after },
      Sum { source: :amount(:across(name(at), ["2025", "2026"])), top: town.before + town.after },
      Sum { source: change(at), top: (town.after - town.before).abs() },
    ]
  }

  all
}

fn percentages(towns: [Town]) -> List<Sum> {
  (before, after) = (towns.sum(town => town.before), towns.sum(town => town.after))
  overall = Source.change(:total("2025"), :total("2026"))
  var all: List<Sum> = [Sum { source: overall, top: 100 * (after - before).abs(), bottom: before }]
  for at, town in towns {
    all += [
      Sum {
        source: :share(cell(at, 2025), :total("2025")),
        top: 100 * town.before,
        bottom: before,
      },
      Sum { source: :share(cell(at, 2026), :total("2026")), top: 100 * town.after, bottom: after },
      Sum { source: change(at), top: 100 * (town.after - town.before).abs(), bottom: town.before },
    ]
  }

  all
}

fn name(at: Int) -> Text { "{["Ash", "Elm", "Oak", "Yew", "Fir", "Box"][at]}" }

fn cell(at: Int, year: Int) -> Term { :cell(name(at), "{year}") }

fn change(at: Int) -> Source { :change(cell(at, 2025), cell(at, 2026)) }

fn moves(direction: Direction) -> Source {
  :move_count(Move { from: "2025", to: "2026", direction })
}

fn Sum.rounded(self, step: Int) -> Int { (2 * @top + step * @bottom) / (2 * step * @bottom) * step }

// A figure of three digits or more may have been rounded to ten, and keeps at least two.
fn Sum.gives(self, figure: Int) -> Bool {
  [1, 10].any(step => (step == 1 or figure >= 100) and @rounded(step) == figure)
}

test "a figure is offered every source that rounds to it, and each just once" (
  first: Town,
  others: Towns,
  pick: u8,
  is_percent: Bool,
  is_round: Bool,
) {
  towns = [first].list() + others
  lines = List.filled_by(towns.size, at => "{name(at)},{towns[at].before},{towns[at].after}")
  from = table_of("Town,2025,2026\n{lines.join("\n")}")
  all = if is_percent { percentages(towns) } else { amounts(towns) }
  figure = max(1, all[pick % all.size].rounded(if is_round { 10 } else { 1 }))
  words = "{figure}{if is_percent { "%" } else { "" }}"
  text = "Ash had {words}"
  whole = Span { start: 0, end: text.size }
  around = Context(text, Span { ..whole, start: text.size - words.size }, whole, whole, ["Ash"])

  found = Search(from, ["Ash"]).propose(said(words), around).map(proposal => proposal.link.source)
  wanted = all.filter(sum => sum.gives(figure)).map(sum => sum.source)
  expect Set.of(found) == Set.of(wanted) and found.size == wanted.size
}
