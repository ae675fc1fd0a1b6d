// Which source comes first for a direction with no figure.
import ../testing/checking { clear_matches, pasted, sources }
import ../testing/samples { cases, jobs }

test "a town's own change comes before that of the towns added together" {
  text = "Cases rose in Ashby but fell in Elmton."
  expect clear_matches(text, cases()) == ["rose: Ashby: Cases 2025 to Cases 2026"]
  expect sources(pasted(text, cases())[1])
    == ["Elmton: Cases 2025 to Cases 2026", "Ashby + Elmton: Cases 2025 to Cases 2026"]
}

const elmton = "Elmton: Cases 2025 to Cases 2026"
const all_rows = "All rows: Cases 2025 to Cases 2026"

test "a town that's named after the direction comes before the total, and neither is clear" {
  text = each("Cases fell in Elmton.", "Cases were down from last year in Elmton.")
  expect sources(pasted(text, cases())[0]) == [elmton, all_rows]
  expect clear_matches(text, cases()).is_empty()
}

test "the total stays first if its row is named too, or if the sentence names no row" {
  cells = "{cases()}\nTotal,897,855"
  expect sources(pasted("Cases fell in Elmton.", cells)[0]) == [elmton, all_rows]
  expect sources(pasted("Cases fell in total and in Elmton.", cells)[0]) == [all_rows, elmton]
  expect sources(pasted("Cases fell.", cells)[0]) == [all_rows]

  // A row that's only implied by the sentence before was already ahead.
  expect sources(pasted("Elmton did well. Cases fell.", cells)[0]) == [elmton, all_rows]
}

test "a named town is ahead of the total in every column, and in a column of rates" {
  cells = """
    Town,Cases 2025,Cases 2026,Rate 2025 (%),Rate 2026 (%)
    Ashby,300,412,3.0,4.1
    Elmton,520,352,5.2,3.5
    Total,820,764,4.1,3.8
    """

  expect sources(pasted("Cases fell in Elmton.", cells)[0]) == [
    elmton,
    "Elmton: Rate 2025 (%) to Rate 2026 (%)",
    all_rows,
    "Total: Rate 2025 (%) to Rate 2026 (%)",
  ]
}

test "the total stays ahead of the latest month, which the sentence doesn't name" {
  cells = "Month,Cases 2025,Cases 2026\nMarch,50,40\nApril,60,70\nMay,90,75"
  expect sources(pasted("Cases fell in March.", cells)[0]).map(title => "{title.cut(':').0}")
    == ["March", "All rows", "May"]
}

test "the change between the two months that are named comes first" {
  text = "Employers added 139,000 jobs in May, down from 177,000 in April."
  expect clear_matches(text, jobs())
    == ["139,000: May 2026: Jobs added", "177,000: April 2026: Jobs added"]
  expect sources(pasted(text, jobs())[1]) == [
    "Jobs added: May 2026 against April 2026",
    "Jobs added: May 2026 against January 2026",
    "Jobs added: May 2026 against February 2026",
    "Jobs added: May 2026 against March 2026",
    "Jobs added: April 2026 against March 2026",
  ]
}

test "it does so in a long table too, where those months aren't next to each other" {
  cells = "Month,Jobs\nJan,5\nFeb,90\nMar,80\nApr,70\nMay,60\nJun,50\nJul,40"
  expect sources(pasted("Hiring in May was down from February.", cells)[0])[0]
    == "Jobs: May against Feb"
}

const places: List<Text> = ["Ashby", "Elmton", "Oakham", "Yewdale"]

fn has_moved(from: Int, to: Int, is_up: Bool) -> Bool {
  if is_up { to > from } else { to < from }
}

test "each town that moved that way comes before the total and their sum, wherever the verb is" (
  counts: [[u8; 2]; 4],
  is_up: Bool,
  has_three: Bool,
  place: u8,
) {
  rows = List.filled_by(4, at => "{places[at]},{counts[at][0]},{counts[at][1]}")
  named = List.filled_by(if has_three { 3 } else { 2 }, at => at)
  var words = named.map(at => "in {places[at]}")
  words.insert(place % (named.size + 1), if is_up { "rose" } else { "fell" })
  found = sources(pasted("Cases {words.join(", ")}.", "Town,2025,2026\n{rows.join("\n")}")[0])
    .map(title => "{title.cut(':').0}")

  singles = named.filter(at => has_moved(counts[at][0], counts[at][1], is_up)).map(at => places[at])
  expect found.first_items(singles.size).sorted() == singles
  (before, after) = (named.sum(at => Int(counts[at][0])), named.sum(at => Int(counts[at][1])))
  sum = named.map(at => places[at]).join(" + ")
  expect found[singles.size..].filter(name => name != "All rows")
    == if has_moved(before, after, is_up) { [sum] } else { [] }
}

const months: List<Text> = [
  "January", "February", "March", "April", "May", "June", "July", "August",
]

type Counts = List<u8> where 2 <= it.size <= 8

test "the two months that are named come first, and their other changes are still there" (
  counts: Counts,
  picks: [u8; 2],
  is_up: Bool,
) {
  (one, other, last) = (picks[0] % counts.size, picks[1] % counts.size, counts.size - 1)
  rows = List.filled_by(counts.size, at => "{months[at]} 2026,{counts[at]}")
  text = "Hiring in {months[one]} was {if is_up { "up" } else { "down" }} from {months[other]}."
  found = sources(pasted(text, "Month,Jobs\n{rows.join("\n")}")[0])
  for later in 0..counts.size {
    for earlier in 0..later {
      title = "Jobs: {months[later]} 2026 against {months[earlier]} 2026"
      named = [earlier, later].count(at => at == one or at == other)
      if not has_moved(counts[earlier], counts[later], is_up) {
        expect not found.has(title)
      } else if named == 2 {
        expect found.first() == title
      } else if later == last or (named == 1 and (later == earlier + 1 or counts.size <= 5)) {
        expect found.has(title)
      }
    }
  }
}
