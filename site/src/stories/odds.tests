// Shares such as "seven in 10".
import ../links/explain
import ../links/verdict { Link }
import ../numbers/ratio { Ratio }
import ../testing/checking { linked, reviewed, verdicts }
import ../testing/samples { one_of, said }

fn poll(yes: Int) -> Text { "Answer,People\nYes,{yes}\nNo,{1000 - yes}" }

fn label(words: Str, written: Int, revised: Int) -> Text {
  verdicts("{words} people said yes.", poll(written), poll(revised))
    .join("")
    .trim_prefix("{words}: ")
}

test "seven in 10 is read to its last digit" {
  item = reviewed(linked("Seven in 10 people said yes.", poll(720)), poll(720), poll(720))[0]
  expect item.proposals.map(it => explain.title(it.link.source)) == ["Yes: share of all People"]
  expect [649, 650, 720, 749, 750].map(yes => label("Seven in 10", 720, yes))
    == ["Broken", "Holds", "Holds", "Holds", "Broken"]

  expect label("Nine out of 10", 880, 880) == "Holds"
  expect [680, 700].map(yes => label("Nearly seven in 10", 680, yes)) == ["Holds", "Broken"]
}

test "one in 10 and other fractions are held tighter" {
  expect label("One in 10", 100, 140) == "Broken" and label("One in 100", 10, 14) == "Broken"
  expect label("Two in five", 400, 430) == "Broken"
  expect label("Seven-tenths of", 700, 720) == "Seven-tenths: Broken"
}

const hedges: List<Text> = [
  "", "about ", "nearly ", "just over ", "more than ", "at least ", "fewer than ", "at most ",
]

test "two or more out of 10 or 100 is judged as that figure would be, of so many" (
  drawn: u8,
  hedge: u8,
  offset: i8,
) {
  (bottom, joint) = (each(10, 100), each("in", "out of"))
  top = 2 + Int(drawn) % (bottom - 2)
  real = Ratio(20 * top + Int(offset) % 30, 20)
  (lead, link) = (one_of(hedges, hedge), Link { source: :row_count })
  expect verdict.judge(
    said("{lead}{top} {joint} {bottom}"),
    link,
    :share(real, Ratio.whole(bottom)),
  ) == verdict.judge(said("{lead}{top}"), link, :amount(real))
}
