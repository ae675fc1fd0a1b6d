// When a rank, or a direction with no figure, is confirmed in bulk.
import ./checking { cases, clear_matches, jobs, pasted }

const votes = """
  Candidate,Votes 2022,Votes 2026
  Maria Alvarez,41000,48212
  Tom Brooks,44000,46905
  Lee Chen,12000,9870
  """

test "one whose sentence doesn't name its source is proposed, but isn't a clear match" {
  (text, cells) = each(
    ("Hiring was highest in the spring.", jobs()),
    ("Brooks's vote rose.", votes),
    ("Elmton had the highest count in 2026.", cases(412)),
  )

  expect pasted(text, cells).map(item => (item.status, item.is_clear())) == [(:proposed, false)]
}

test "a row that the sentence before named is enough for a figure, but not for a rank" {
  expect clear_matches("Tom Brooks had 46,905 votes. Alvarez had the most.", votes)
    == ["46,905: Tom Brooks: Votes 2026"]
  expect clear_matches("Tom Brooks is glad. He had 46,905 votes.", votes)
    == ["46,905: Tom Brooks: Votes 2026"]
}

test "one whose sentence names its source is still a clear match" {
  (text, cells, wanted) = each(
    ("Unemployment was highest in May.", jobs(), "May 2026: Unemployment rate, from the top"),
    ("Tom Brooks's vote rose.", votes, "Tom Brooks: Votes 2022 to Votes 2026"),
    ("Elmton had the highest count in 2025.", cases(412), "Elmton: Cases 2025, from the top"),
    ("Ashby had the highest count.", cases(412), "Ashby: Cases 2026, from the top"),
  )

  expect clear_matches(text, cells).map(line => line.cut_text(": ").1) == [wanted]
}
