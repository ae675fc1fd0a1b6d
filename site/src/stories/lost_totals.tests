// A revision that changes no number has nothing to correct, whatever it does to the total rows.
import ../links/explain
import ../links/source { Move, Source }
import ../links/threshold { Threshold }
import ../tables/table { Rename, Table }
import ../testing/samples { one_of, revision_of, said, table_of }

const rises = Move { from: "2025", to: "2026", direction: :up }

type Reads = total | every_row | chosen_rows

const sources: List<(Source, Reads)> = [
  (:amount(:total("2026")), :total),
  (:proportion(:total("2026")), :total),
  (:share(:cell("Ash", "2026"), :total("2026")), :total),
  (:change(:total("2025"), :total("2026")), :total),
  (:amount(:average("2026")), :every_row),
  (:change(:average("2026"), :cell("Ash", "2026")), :every_row),
  (:rank("Ash", :column("2026"), :top), :every_row),
  (:rank("Ash", :difference(rises), :top), :every_row),
  (:rank("Ash", :percent_change(rises), :top), :every_row),
  (:row_count, :every_row),
  (:move_count(rises), :every_row),
  (:threshold_count(Threshold { column: "2026", side: :at_least, digits: 50 }), :every_row),
  (:amount(:cell("Ash", "2026")), :chosen_rows),
  (:amount(:sum(["Ash", "Elm"], "2026")), :chosen_rows),
]

// Two rows have one name, and neither is new for that.
const ordinary_rows = "Town,2025,2026\nAsh,40,90\nElm,30,50\nOther,5,6\nOther,7,8"

type Fate = kept | in_capitals | dropped | renamed(u8)
type Extras = List<u8> where it.size <= 2

data Edit { name: u8, fate: Fate, extras: Extras, is_first: Bool }

// She has marked this as the total.
const marks: List<Text> = ["England"]

fn Edit.name_before(self) -> Text { one_of(["Total", "All towns", "England"], @name) }

fn Edit.name_after(self) -> Text? {
  match @fate {
    :kept => @name_before()
    :in_capitals => @name_before().upper_ascii()
    :dropped => none
    :renamed(pick) => one_of(["County", "Unnamed row", "Subtotal", "Grand total"], pick)
  }
}

fn with_rows(lines: [Text], is_first: Bool) -> Text {
  added = lines.map(line => "\n{line}").join("")
  if is_first { ordinary_rows.replace("\nAsh", "{added}\nAsh") } else { "{ordinary_rows}{added}" }
}

// What a source comes to, as the page would show it.
fn shown(found: Source, from: Table) -> Text? {
  value = found.value(from) catch _ { return none }
  explain.working(value, said("7"))
}

test "each source comes to what it did or can't be checked, until the total has been named" (
  change: Edit,
) {
  (before, after) = (change.name_before(), change.name_after())
  extras =
    Set.of(change.extras.map(pick => one_of(["Total excluding Ash", "North total"], pick))).keys()
  own = [after].filter_map(name => "{try name},700,900")
  text = with_rows(own + extras.map(name => "{name},300,400"), change.is_first)
  first = with_rows(["{before},700,900"], change.is_first)
  (original, revised) = (table_of(first, totals: marks), revision_of(first, text, totals: marks))

  // A revision's only total row is taken at its word.
  is_kept = change.fate is :kept | :in_capitals
  total_rows = extras.size + if is_kept or after == "Grand total" { 1 } else { 0 }
  if total_rows == 1 and extras.size == 1 { return }

  is_lost = not is_kept and total_rows != 1
  has_new_row = after is not none or not extras.is_empty()
  for (found, reads) in sources {
    is_stopped = is_lost and (reads == :total or (reads == :every_row and has_new_row))
    expect shown(found, original) is not none
    expect shown(found, revised) == if is_stopped { none } else { shown(found, original) }
  }

  rename = Rename { axis: :row, original: before, revised: after else return }
  named = revision_of(first, text, totals: marks, renames: [rename])
  for (found, _) in sources { expect shown(found, named) == shown(found, original) }
}

test "the sum of a table with several total rows doesn't change with their names" {
  first = "{ordinary_rows}\nNorth total,300,400\nSouth total,200,500"
  (lines, is_stopped) = each(
    ("", false),
    ("North total,300,400", false),
    ("North total,300,400\nSouthern total,200,500", false),
    ("North total,300,400\nSouth,200,500", true),
  )

  (original, text) = (table_of(first), "{ordinary_rows}\n{lines}")
  rename = Rename { axis: :row, original: "South total", revised: "South" }
  (revised, named) = (revision_of(first, text), revision_of(first, text, renames: [rename]))
  for (found, reads) in sources {
    was = shown(found, original)
    expect shown(found, revised) == if is_stopped and reads != :chosen_rows { none } else { was }
    expect shown(found, named) == was
  }
}

test "marking the last of several totals settles the total, though a new row may be another" {
  original = "{ordinary_rows}\nNorth total,300,400\nSouth total,200,500"
  revised = "{ordinary_rows}\nNorth total,300,400\nSouth,200,500"
  latest = revision_of(original, revised, totals: ["North total"])
  expect shown(:amount(:total("2026")), latest) == "400"
  for (found, reads) in sources {
    expect (shown(found, latest) is none) == (reads == :every_row)
  }
}
