// The rows that a month or a quarter names, through the search and the review.
import ./checking { clear_matches, jobs, pasted, sources }

const two_years = """
  Month,Jobs added
  March 2025,228000
  April 2025,177000
  March 2026,120000
  April 2026,139000
  """

const quarters = """
  Quarter,Sales,Costs
  Q1 2026,500,300
  Q2 2026,720,310
  Q3 2026,610,330
  Q4 2026,580,390
  """

test "a month's cell and the sum of two months are clear matches" {
  text = "Employers added 294,000 jobs in January and February. They added 228,000 in March."
  expect clear_matches(text, jobs())
    == ["294,000: January 2026 + February 2026: Jobs added", "228,000: March 2026: Jobs added"]
}

test "a month names its row in each year, unless a year comes straight after it" {
  expect clear_matches("Hiring was lowest in March.", two_years)
    == ["lowest: March 2026: Jobs added, from the bottom"]
  expect sources(pasted("Hiring was highest in March 2026.", two_years)[0]).is_empty()
}

test "a quarter names its row" {
  [item] = pasted("Sales were highest in {each("the second quarter", "Q2")}.", quarters)
    else panic("there's one claim")
  expect sources(item) == ["Q2 2026: Sales, from the top", "Q4 2026: Costs, from the top"]
  expect not item.is_clear()
}
