// Which of a revision's rows answers to each of its original's, and likewise for columns.
//
// Rows that share a name can only be paired off in order, which is a guess. A guess is enough for
// what errs toward caution, such as stopping a claim or listing a sentence as unchecked. A cell is
// only shown as changed, and a name only taken as accounted for, by a sure pair, since a link can't
// tell namesakes apart.
import ./table { Axis, Table }

// A position in the revision. It's `sure` if just one row has the name in each table.
pub type Counterpart = sure(Int) | guessed(Int) | gone

pub fn Counterpart.position(self) -> Int? {
  if self is :sure(at) | :guessed(at) { at } else { none }
}

// There's one for each of the original's. If some namesakes have gone, the last stands for them.
pub fn counterparts(original: Table, revised: Table, axis: Axis) -> List<Counterpart> {
  claim result.size == original.names(axis).size
  claim every at, name in original.names(axis) {
    (revised.position(axis, name) is none or result[at].position() == revised.position(axis, name))
      and (revised.has(axis, name) or result[at] is :gone)
  }

  var found = List<Counterpart>(), turns = Map<Text, Int>()
  for name in original.names(axis) {
    found.push(match revised.positions_of(axis, name) {
      [] => :gone
      [only] => if original.position(axis, name) is none { :guessed(only) } else { :sure(only) }
      namesakes => {
        edit turn = turns.get_or_insert(name.lower_ascii(), 0)
        turn += 1
        :guessed(namesakes[min(turn, namesakes.size) - 1])
      }
    })
  }

  found
}

// Whether no row of the original can have become this one.
pub spec fn is_new_row(original: Table, revised: Table, at: Int) -> Bool {
  0 <= at < revised.rows.size and every row in original.rows {
    not revised.has(:row, row.name) or (revised.position(:row, row.name) is some(own) and own != at)
  }
}

// The revision's rows that are left over, even after guessing.
pub fn new_rows(original: Table, revised: Table) -> List<Int> {
  claim every at in 0..revised.rows.size { not is_new_row(original, revised, at) or result.has(at) }

  taken = Set.of(counterparts(original, revised, :row).filter_map(found => found.position()))
  List.filled_by(revised.rows.size, at => at).filter(at => not taken.has(at))
}

// The original's ordinary rows that are left over, even after guessing.
pub fn gone_rows(original: Table, revised: Table) -> List<Int> {
  var gone = List<Int>(), taken = Set<Int>()
  for at, found in counterparts(original, revised, :row) {
    if found.position() is some(here) and not taken.has(here) {
      taken.add(here)
    } else if not original.rows[at].is_summary {
      gone.push(at)
    }
  }

  gone
}

// For each position in the revision that has a sure pair, the one that it had in the original.
pub fn origins(pairs: [Counterpart]) -> Map<Int, Int> {
  var found = Map<Int, Int>()
  for at, counterpart in pairs {
    if counterpart is :sure(here) { found[here] = at }
  }

  found
}
