// A corrected figure is held to its own precision, and not to that of the words that it replaced.
import ../testing/checking { linked, reviewed }
import ../testing/samples { homes, table_of }
import ./bulk
import ./story { Story }

const figures: List<(Text, Int)> = [
  ("about 5,000", 5100), ("nearly 50,000", 48_000), ("more than 3,000", 3400), ("12,000", 12_300),
  ("under 4,000", 3700), ("just over 600", 602), ("about 5,000", 5000), ("412", 412),
]

fn zeros(of: Story) -> Size? {
  if of.claims[0].decision is :confirmed(link) { link.rounded_zeros } else { none }
}

test "a correction holds, with the tighter of its old rounding and that of a new link" (
  pick: u8,
  drawn: u8,
  shift: u8,
) {
  (words, written) = figures[pick % figures.size]
  original = homes(written, elmton: 9_000_000)
  revised = homes((20 + Int(drawn)) * 10.pow(shift % 3), elmton: 9_000_000)
  var story = linked("Ashby has {words} homes.", original)
  old_zeros = zeros(story) else panic("{words} has a source")
  bulk.accept_routine_corrections(edit story, table_of(original), table_of(revised))
  if story.claims[0].was is none {
    expect zeros(story) == old_zeros
    return
  }

  expect reviewed(story, original, revised)[0].status == :holds
  if zeros(linked(story.text(), revised)) is some(afresh) {
    expect zeros(story) == min(old_zeros, afresh)
  }
}
