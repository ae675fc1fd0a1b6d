// Which source comes first for a direction with no figure.
import ./checking { cases, clear_matches, jobs, pasted, sources }

test "a town's own change comes before that of the towns added together" {
  text = "Cases rose in Ashby but fell in Elmton."
  expect clear_matches(text, cases(412)) == ["rose: Ashby: Cases 2025 to Cases 2026"]
  expect sources(pasted(text, cases(412))[1])
    == ["Elmton: Cases 2025 to Cases 2026", "Ashby + Elmton: Cases 2025 to Cases 2026"]
}

test "the change between the two months that are named comes first" {
  text = "Employers added 139,000 jobs in May, down from 177,000 in April."
  expect clear_matches(text, jobs())
    == ["139,000: May 2026: Jobs added", "177,000: April 2026: Jobs added"]
  expect sources(pasted(text, jobs())[1]) == [
    "Jobs added: May 2026 against April 2026",
    "Jobs added: May 2026 against January 2026",
    "Jobs added: May 2026 against February 2026",
    "Jobs added: May 2026 against March 2026",
    "Jobs added: April 2026 against March 2026",
  ]
}

test "it does so in a long table too, where those months aren't next to each other" {
  cells = "Month,Jobs\nJan,5\nFeb,90\nMar,80\nApr,70\nMay,60\nJun,50\nJul,40"
  expect sources(pasted("Hiring in May was down from February.", cells)[0])[0]
    == "Jobs: May against Feb"
}
