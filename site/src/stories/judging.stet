// Where one claim stands in a table.
import ../links/verdict { Verdict }
import ../tables/table { Table }
import ../words/wording
import ./story { Claim }

pub table Status | label: Str           | is_open: Bool | is_wrong: Bool {
  proposed       | "Proposed"           | true          | false
  ambiguous      | "Choose a source"    | true          | false
  unsourced      | "No source found"    | true          | false
  holds          | "Holds"              | false         | false
  loose          | "Holds, loosely"     | false         | false
  broken         | "Broken"             | false         | true
  unknown        | "Can't be checked"   | false         | true
  dismissed      | "Not from the table" | false         | false
}

// Whether the editor is told this only of a claim with that verdict, and of every such claim.
spec fn Status.reports(self, found: Verdict) -> Bool {
  (@label == "Holds") == (found is :holds)
    and (@label == "Holds, loosely") == (found is :loose)
    and (@label == "Broken") == (found is :broken)
    and @is_wrong == (found is :broken | :unknown(_))
}

pub fn status(it: Claim, source_count: Int, in_table: Table) -> Status {
  // A claim gets no verdict until it's confirmed, and one with several sources is waiting for that.
  claim result.is_open == (it.decision is :open)
  claim if it.decision is :open and source_count > 1 { result == :ambiguous }
  claim (result == :proposed) == (it.decision is :open and source_count == 1)
  claim (result == :dismissed) == (it.decision is :dismissed)

  // A confirmed claim is marked with the verdict on its own words, or their meaning, and its link.
  claim if it.decision is :confirmed(link) {
    match it.said() {
      some(said) => result.reports(verdict.judge_in(in_table, said, link))
      none => result == :unknown
    }
  }

  match it.decision {
    :dismissed => :dismissed
    :open => if source_count == 0 {
      :unsourced
    } else if source_count == 1 {
      :proposed
    } else {
      :ambiguous
    }
    :confirmed(link) => match verdict.judge_in(in_table, it.said() else return :unknown, link) {
      :holds => :holds
      :loose => :loose
      :broken => :broken
      :unknown(_) => :unknown
    }
  }
}

// Her claim gets the verdict that its meaning would get, written in the story with the same link.
pub proof fn a_meaning_is_judged_as_if_written(it: Claim, source_count: Int, in_table: Table) {
  claim if it.mark is some(own) and wording.parse(own.meaning) is not none {
    status(it, source_count, in_table)
      == status(Claim { words: own.meaning, decision: it.decision }, source_count, in_table)
  }
}
