// Shares such as "seven in 10".
import ../links/explain
import ./checking { linked, reviewed, verdicts }

fn poll(yes: Int) -> Text { "Answer,People\nYes,{yes}\nNo,{1000 - yes}" }

fn verdict(words: Str, written: Int, revised: Int) -> Text {
  verdicts("{words} people said yes.", poll(written), poll(revised))
    .join("")
    .trim_prefix("{words}: ")
}

test "seven in 10 is read to its last digit" {
  item = reviewed(linked("Seven in 10 people said yes.", poll(720)), poll(720), poll(720))[0]
  expect item.proposals.map(it => explain.title(it.link.source)) == ["Yes: share of all People"]
  expect [649, 650, 720, 749, 750].map(yes => verdict("Seven in 10", 720, yes))
    == ["Broken", "Holds", "Holds", "Holds", "Broken"]

  expect verdict("Nine out of 10", 880, 880) == "Holds"
  expect [680, 700].map(yes => verdict("Nearly seven in 10", 680, yes)) == ["Holds", "Broken"]
}

test "one in 10 and other fractions are held tighter" {
  expect verdict("One in 10", 100, 140) == "Broken" and verdict("One in 100", 10, 14) == "Broken"
  expect verdict("Two in five", 400, 430) == "Broken"
  expect verdict("Seven-tenths of", 700, 720) == "Seven-tenths: Broken"
}
