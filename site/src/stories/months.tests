// The rows that a month or a quarter names, through the search and the review.
import ../proposals/naming
import ../tables/periods
import ../testing/checking { clear_matches, pasted, sources }
import ../testing/samples { jobs, one_of, table_of }
import ./unchecked

const two_years = """
  Month,Jobs added
  March 2025,228000
  April 2025,177000
  March 2026,120000
  April 2026,139000
  """

const quarters = """
  Quarter,Sales,Costs
  Q1 2026,500,300
  Q2 2026,720,310
  Q3 2026,610,330
  Q4 2026,580,390
  """

test "a month's cell and the sum of two months are clear matches" {
  text = "Employers added 294,000 jobs in January and February. They added 228,000 in March."
  expect clear_matches(text, jobs())
    == ["294,000: January 2026 + February 2026: Jobs added", "228,000: March 2026: Jobs added"]
}

test "a month names its row in each year, unless a year comes straight after it" {
  expect clear_matches("Hiring was lowest in March.", two_years)
    == ["lowest: March 2026: Jobs added, from the bottom"]
  expect sources(pasted("Hiring was highest in March 2026.", two_years)[0]).is_empty()
}

test "a quarter names its row" {
  [item] = pasted("Sales were highest in {each("the second quarter", "Q2")}.", quarters)
    else panic("there's one claim")
  expect sources(item) == ["Q2 2026: Sales, from the top", "Q4 2026: Costs, from the top"]
  expect not item.is_clear()
}

const month_names: List<Text> = [
  "January", "February", "March", "April", "May", "June", "July", "August", "September", "October",
  "November", "December",
]

// One of the twelve months or, from 12 on, the four quarters.
type Part = u8 where it < 16

// The ways that a table may write it.
fn row_forms(part: Part, year: Int) -> List<Text> {
  if part >= 12 {
    return ["Q{part - 11}", "Q{part - 11} {year}", "{year} Q{part - 11}"]
  }

  (full, short) = (month_names[part], month_names[part][..3])
  [
    short,
    full,
    "{full} {year}",
    "{short} {year}",
    "{if short == "Sep" { "Sept" } else { short }} {year}",
    "{short}-{(year % 100).zero_pad(2)}",
    "{year} {short.upper_ascii()}",
    "{year}-{(part + 1).zero_pad(2)}",
  ]
}

fn story_forms(part: Part) -> List<Text> {
  if part < 12 { return [month_names[part]] }
  ["Q{part - 11}", "the {["first", "second", "third", "fourth"][part - 12]} quarter"]
}

// Whether the phrase names the row. Its cell's being a clear match, its rank's being
// proposed and the sentence's being listed as unchecked all have to agree.
fn is_named(row: Str, phrase: Str) -> Bool {
  cells = "Period,Jobs\n{row},7411\n2030,523\n2031,97"
  is_clear = pasted("It had 7,411 in {phrase}.", cells)[0].is_clear()
  is_proposed = not pasted("It was highest in {phrase}.", cells)[0].proposals.is_empty()
  (text, first) = ("It peaked in {phrase}.", table_of(cells))
  revised = table_of(cells.replace("7411", "1"))
  listed = unchecked.about_changes(text, naming.rows_in(text, first, revised), first, revised)
  expect is_proposed == is_clear and listed.is_empty() != is_clear
  is_clear
}

test "each month and quarter names its row in every form, and the next one doesn't" {
  part: Part = u8(each(0..16))
  for row in row_forms(part, 2026) {
    for words in story_forms(part) { expect is_named(row, words) }
    for words in story_forms((part + 1) % 16) { expect not is_named(row, words) }
  }
}

type Year = unstated | same | other

// `is_same` says that it's the row's own month or quarter, and otherwise it's `part`.
data Mention { is_same: Bool, part: Part, form: u8, year: Year, joint: u8 }
type Mentions = List<Mention> where it.size <= 3

test "a row is named just if its month or quarter is, without another year" (
  own: Part,
  form: u8,
  mentions: Mentions,
) {
  row = one_of(row_forms(own, 2026), form)
  var phrase = "", is_wanted = false
  for mention in mentions {
    part = if mention.is_same { own } else { mention.part }
    phrase.add(one_of(story_forms(part), mention.form))
    if mention.year != :unstated {
      phrase.add(if mention.year == :same { " 2026" } else { " 2025" })
    }

    phrase.add(
      one_of([", ", " and ", " (it may be) ", "'s rally, and ", " to mid-"], mention.joint)
    )
    if part == own and not (mention.year == :other and row.contains("26")) { is_wanted = true }
  }

  expect is_named(row, "{phrase}the spring") == is_wanted
}

test "a year belongs to a month or a quarter only if it's written with it" {
  (phrase, names_2026) = each(
    ("the second quarter of 2025", false),
    ("the Second-Quarter 2025 survey", false),
    ("Q2, 2025", false),
    ("2025 Q2", false),
    ("Q2\u{a0}2025", false),
    ("the second quarter of 2026", true),
    ("2026 Q2", true),
    ("Q2, 2000 people say", true),
    ("Q2. 2025 was worse", true),
    ("Q2\n2025 was worse", true),
    ("Q2 (İstanbul’s best since 2025)", true),
  )

  expect is_named("Q2 2026", phrase) == names_2026
}

test "a month needs its capital, and a whole word" {
  expect is_named("Mar-26", "MARCH") and is_named("Mar", "Mar") and is_named("2026-03", "2026-03")
  expect not is_named(each("March", "March 2026"), each("Marchwood", "Démarch"))
  expect not is_named("March 2026", "the march") and not is_named("May", "what may come")

  // A row's own name has never needed its capital.
  expect is_named("March", "the march")
}

test "a month that's only there inside a longer name isn't named" {
  cells = "Town,Cases\nCape May,11\nMay,101\nAshby,1001\nOakham,10001"
  expect clear_matches("Ashby’s and Cape May’s came to 1,012.", cells)
    == ["1,012: Cape May + Ashby: Cases"]
}

test "a month names one part of a row's name, and is carried on to the next sentence" {
  cells = "Town,Month,Cases\nAshby,Mar-26,412\nAshby,Apr-26,77\nElmton,Mar-26,352"
  expect clear_matches("In March, Ashby had 412. Elmton had 352.", cells)
    == ["412: Ashby, Mar-26: Cases"]
  expect clear_matches("March is odd. It had 228,000. Then it had 120,000.", two_years)
    == ["228,000: March 2025: Jobs added", "120,000: March 2026: Jobs added"]
}

test "a year and a month that are in two columns name their row together" {
  cells = "Year,Month,Cases\n2025,Mar,11\n2025,Apr,101\n2026,Mar,1001\n2026,Apr,10001"
  expect clear_matches("March and April 2026 had 11,002.", cells)
    == ["11,002: 2026, Mar + 2026, Apr: Cases"]
}

test "a table of months like Mar-26 may have its newest first" {
  cells = "Month,Jobs\nMay-26,5\nApr-26,9\nMar-26,4"
  expect clear_matches("Hiring fell in May.", cells) == ["fell: Jobs: May-26 against Apr-26"]
}

test "a run of months is put in order of time, in any form and from either end" {
  (form, start, year) = (each(0..8), each(0..12), each(1999, 2025))
  rows = List.filled_by(3, at => row_forms(u8((start + at) % 12), year + (start + at) / 12)[form])
  expect periods.in_time_order(rows, row => row) == rows

  // With no year, a table that goes from January to December may only be skipping months.
  if form >= 2 or start < 10 {
    expect periods.in_time_order(rows.reversed(), row => row) == rows
  }
}
