// Whether a new meaning can be about the source that the old one had. It needn't be true of it. A
// verdict doesn't ask this, and would pass "lowest" for a rank that counts from the top.
import ../links/inputs
import ../links/source { Measure, Source }
import ../tables/table { Table }
import ../words/figure { Unit }
import ../words/rank { End, Rank }
import ../words/wording { Wording }
import ./proposals

pub fn fits(found: Source, was: Wording, now: Wording, in_table: Table) -> Bool {
  match now {
    :rank(place) => found is :rank(_, measure, end)
      and was is :rank(before)
      and counts_from(end, before, place)
      and ranks_by(measure, before, place)
    :trend(verb) if verb.role == :comparison => found is :change(_, _)
    // A verb goes by a number's sign, which a column of falls leaves off.
    :trend(_) => found is :change(_, _) | :amount(_) and proposals.can_go(found, :up)
    :quantity(amount) => {
      is_same_unit = was is :quantity(before) and before.unit() == amount.unit()
      (is_same_unit or comes_in(amount.unit(), found, in_table))
        and (amount.direction() is not some(direction) or proposals.can_go(found, direction))
    }
  }
}

// "Best" and "worst" don't say which end they mean, so only the same word keeps it.
fn counts_from(end: End, was: Rank, now: Rank) -> Bool {
  if now.end is some(wanted) { return wanted == end }
  match (was.form, now.form) {
    (:superlative(before, _), :superlative(word, _)) => before == word
    (:ranked(_), :ranked(_)) => true
    (_, :ranked(_)) => end == :top
    else => false
  }
}

fn ranks_by(measure: Measure, was: Rank, now: Rank) -> Bool {
  match measure {
    :column(_) => now.movement is none
    :percent_change(move) | :difference(move) => proposals.movements(now).has(move.direction)
      or (was.movement is none and now.movement is none)
  }
}

fn comes_in(unit: Unit, found: Source, in_table: Table) -> Bool {
  match found {
    :change(_, _) => true
    :share(_, _) | :proportion(_) => unit == :percent
    :amount(_) => inputs.subjects(found).all(input => {
      in_table.position(:column, input.column) is some(at)
        and unit == if in_table.columns[at].is_percent { :percent } else { :plain }
    })
    else => false
  }
}
