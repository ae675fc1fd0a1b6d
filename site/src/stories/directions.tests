// Which way a table says that a number went.
import ./checking { verdicts }

test "a rise isn't passed as a fall because this year comes before last year" {
  cells = "Town,This year,Last year\nAshby,412,300\nElmton,2,3"
  expect verdicts("Ashby's cases fell.", cells, cells) == ["fell: No source found"]
  expect verdicts("Ashby's cases rose.", cells, cells) == ["rose: Holds"]
}
