// What the editor can do to many claims at once, without looking at each.
import ../proposals/proposals { Proposal }
import ../tables/table { Table }
import ./correcting
import ./judging
import ./placing
import ./review { Item }
import ./story { Claim, Story, is_kept }
import ./warnings

// An open claim is confirmed if a full search found it just one source and the story names that,
// unless it may be a year or is put in another year. Every other claim is left as it was.
pub spec fn confirms_only_sole_sources(was: Story, now: Story, items: [Item]) -> Bool {
  now.ending == was.ending
    and now.claims.size == was.claims.size
    and every index, it in was.claims {
      now.claims[index]
        == if it.decision is :open
            and items.get(index) is some(item)
            and item.status == :proposed
            and item.proposals is [only]
            and only.is_anchored
            and not only.may_have_rivals
            and not item.may_be_year()
            and not item.years.rule_out(only.link.source) {
              Claim { ..it, decision: :confirmed(only.link) }
            } else {
              it
            }
    }
}

pub fn clear_indexes(items: [Item]) -> List<Int> {
  claim every index: Int { result.has(index) == (items.get(index)?.is_clear() == true) }

  List.filled_by(items.size, index => index).filter(index => items[index].is_clear())
}

pub fn confirm_clear_matches(edit of: Story, items: [Item]) {
  require items.size == of.claims.size
  claim confirms_only_sole_sources(old of, of, items)
  claim of.characters() == (old of).characters()

  sources = items.map(item => item.proposals.map(proposal => proposal.link))
  of.confirm_sole_sources(sources, clear_indexes(items))
}

// The text between the claims is untouched, and so is each link but for a tighter rounding. A claim
// only gets new words if it's the page's, isn't a rank, was broken and is outside any quotation,
// and those words hold and have no warning.
pub spec fn corrects_only_broken_claims(
  was: Story,
  now: Story,
  original: Table,
  latest: Table,
) -> Bool {
  now.ending == was.ending
    and now.claims.size == was.claims.size
    and every index, it in was.claims {
      now.claims[index] == it or is_fair_correction(was, index, now.claims[index], original, latest)
    }
}

spec fn is_fair_correction(
  was: Story,
  index: Int,
  now: Claim,
  original: Table,
  latest: Table,
) -> Bool {
  it = was.claims.get(index) else return false
  now.before == it.before
    and is_kept(it.decision, now.decision)
    and it.mark is none
    and now.mark is none
    and not it.is_rank()
    and not warnings.is_in_quotation(was, index)
    and not warnings.is_beside_wrong_mark(was, index, latest)
    and it.decision is :confirmed(link)
    and judging.status(it, 0, latest) == :broken
    and now.decision is :confirmed(tightened)
    and correcting.would_hold(now.words, tightened, latest)
    and warnings.is_unwarned(it.words, now.words, link, original, latest)
}

// This judges the story for itself, so that it can't be handed verdicts that are out of date.
pub fn accept_routine_corrections(edit of: Story, original: Table, latest: Table) {
  claim corrects_only_broken_claims(old of, of, original, latest)

  // Each broken claim outside a quotation does get its first correction, unless that has a warning.
  claim every index, item in judged(old of, original, latest) {
    if item.status == :broken
        and not item.is_quoted
        and item.warnings.is_empty()
        and item.corrections.first() is some(best) {
      of.claims.get(index)?.words == best
    }
  }

  items = judged(of, original, latest)
  for index, item in items {
    invariant corrects_only_broken_claims(old of, of, original, latest)
    invariant every later in index..items.size { of.claims[later] == (old of).claims[later] }
    invariant every done in 0..index {
      if items[done].is_routine() { of.claims[done].words == items[done].corrections[0] }
    }

    if not item.is_routine() { continue }
    prove item.describes(old of, index, original, latest)

    // A rank's correction always has a warning, so it isn't routine.
    prove not (old of).claims[index].is_rank()
    correcting.accept(edit of, index, item.corrections[0], latest)
    prove is_fair_correction(old of, index, of.claims[index], original, latest)
  }
}

// A verdict doesn't depend on the proposals, so none are looked for.
fn judged(of: Story, original: Table, latest: Table) -> List<Item> {
  claim result.size == of.claims.size
  claim every index, item in result { item.describes(of, index, original, latest) }

  review.review(
    of,
    placing.mentions(of),
    List.filled(of.claims.size, List<Proposal>()),
    original,
    latest,
  )
}
