// A revision that only takes numbers away has nothing to correct.
import ../links/source { Move, Source }
import ../links/threshold { Threshold }
import ../testing/checking { judged }
import ../testing/samples { one_of }

const rises = Move { from: "2025", to: "2026", direction: :up }

// Each has some words, and whether it reads every row's 2025 and every row's 2026.
const sources: List<(Source, Text, Bool, Bool)> = [
  (:amount(:total("2026")), "7", false, true),
  (:amount(:average("2026")), "7", false, true),
  (:share(:cell("Ash", "2026"), :total("2026")), "7%", false, true),
  (:share(:total("2025"), :total("2026")), "7%", true, true),
  (:change(:total("2025"), :total("2026")), "up 7%", true, true),
  (:rank("Ash", :column("2026"), :top), "highest", false, true),
  (:rank("Ash", :percent_change(rises), :top), "steepest rise", true, true),
  (:rank("Ash", :difference(rises), :top), "biggest rise", true, true),
  (:move_count(rises), "seven", true, true),
  (
    :threshold_count(Threshold { column: "2026", side: :at_most, digits: 90 }),
    "seven",
    false,
    true,
  ),
  (:row_count, "seven", false, false),
  (:amount(:cell("Ash", "2026")), "7", false, false),
]

data Count { number: u8, was_blank: Bool, is_taken: Bool }

fn Count.text(self, mark: Str, is_revised: Bool) -> Text {
  if @was_blank or (is_revised and @is_taken) { mark } else { "{@number}" }
}

fn Count.is_lost(self) -> Bool { @is_taken and not @was_blank }

// Two towns may have one name.
data Town { is_elm: Bool, before: Count, after: Count }
type Towns = List<Town> where it.size <= 3

fn cells(towns: [Town], mark: Str, is_revised: Bool) -> Text {
  lines = List.filled_by(towns.size, at => {
    name: Text = if towns[at].is_elm { "Elm" } else { "Town {at}" }
    "{name},{towns[at].before.text(mark, is_revised)},{towns[at].after.text(mark, is_revised)}"
  })

  "Town,2025,2026\nAsh,40,90\n{lines.join("\n")}"
}

test "taking numbers away stops each claim that used one, and leaves the rest as they were" (
  towns: Towns,
  pick: u8,
) {
  mark = one_of(["", "*", "n/a", "-", ".."], pick)
  (original, revised) = (cells(towns, mark, false), cells(towns, mark, true))
  for (found, words, reads_before, reads_after) in sources {
    is_of_moves = found is :move_count(_) | :rank(_, :percent_change(_) | :difference(_), _)
    is_stopped = towns.any(town => {
      was_skipped = is_of_moves and (town.before.was_blank or town.after.was_blank)
      not was_skipped
        and ((reads_before and town.before.is_lost()) or (reads_after and town.after.is_lost()))
    })

    (was, now) = (judged(found, words, original, original), judged(found, words, original, revised))
    expect (now.status, now.corrections)
      == if is_stopped { (:unknown, []) } else { (was.status, was.corrections) }
  }
}

test "a row that's renamed as it's blanked stops a total, and a new blank row alone doesn't" {
  (total, original) = (Source.amount(:total("2026")), "Town,2025,2026\nAsh,1,4\nOak,2,3")
  expect judged(total, "7", original, original.replace("Oak,2,3", "Oak [c],2,*")).status == :unknown
  expect judged(total, "7", original, "{original}\nYew,2,*").status == :holds
  expect judged(total, "7", original, original.replace("Oak,2,3", "Oak [c],*,3")).status == :holds
}
