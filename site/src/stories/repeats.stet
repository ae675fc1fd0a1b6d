// A figure that a story gives more than once, and how its repeats are confirmed with it.
import ../links/rounding
import ../links/source { Source }
import ../links/verdict { Link }
import ../numbers/ratio { Ratio }
import ../proposals/by_hand
import ../proposals/proposals { Proposal }
import ../tables/table { Table }
import ../words/finder
import ../words/quantity { Quantity }
import ../words/trend { Direction }
import ../words/wording
import ./doubts { Prose }
import ./review { Item }
import ./story { Claim, Story }

// A smaller whole number with no unit recurs by chance.
const least_count = 100

// A figure that can have repeats. Its `number` is the same however it's spelled, so that of "half"
// is 50, like that of "50%".
data Repeatable { said: Quantity, number: Ratio, currency: Text }

fn repeatable(it: Claim) -> Repeatable? {
  if it.mark is not none { return none }
  :quantity(said) = try wording.parse(it.words) else return none
  if finder.may_be_year(said) { return none }
  reading = said.reading(0)
  currency: Text = if said.amount is :figure(written) { written.currency } else { "" }
  found = Repeatable { said, number: reading.step.times(reading.count), currency }
  if found.is_small_count() { none } else { found }
}

fn Repeatable.is_small_count(self) -> Bool {
  @said.unit() == :plain
    and @currency.is_empty()
    and @number.is_whole()
    and @number.abs().compare(Ratio.whole(least_count)) < 0
}

fn Repeatable.repeats(self, other: Repeatable) -> Bool {
  @said.hedge == other.said.hedge
    and @said.unit() == other.said.unit()
    and @currency == other.currency
    and @number.compare(other.number) == 0
}

spec fn is_repeat(it: Claim, of: Claim) -> Bool {
  repeatable(it) is some(one) and repeatable(of) is some(other) and one.repeats(other)
}

// Ranks, directions with no figure, years and marked words neither are repeats nor have any.
pub proof fn only_figures_repeat(it: Claim, of: Claim) {
  claim if is_repeat(it, of) {
    it.mark is none
      and of.mark is none
      and wording.parse(it.words) is some(:quantity(one))
      and wording.parse(of.words) is some(:quantity(other))
      and not finder.may_be_year(one)
      and not finder.may_be_year(other)
      and one.hedge == other.hedge
      and one.unit() == other.unit()
  }
}

// Whether it repeats one of the chosen claims that has this source.
spec fn repeats_one_of(it: Claim, found: Source, of: Story, chosen: [Int]) -> Bool {
  opaque

  any index in chosen {
    of.claims.get(index) is some(lead)
      and is_repeat(it, lead)
      and lead.decision is :confirmed(link)
      and link.source.is_same_as(found)
  }
}

spec fn is_ruled_out(found: Source, item: Item, of: Story, original: Table, latest: Table) -> Bool {
  opaque

  if Prose.of(of, original, latest) returns prose
      and prose.rules_out_repeat(item, found, latest) returns is_against {
    is_against
  }
}

// What may become of a claim once the chosen ones have been confirmed. It only changes if it's an
// open repeat with no other possible source, whose sentence doesn't rule theirs out. It does change
// if theirs is also its only proposal.
spec fn follows_fairly(
  was: Claim,
  now: Claim,
  item: Item,
  of: Story,
  chosen: [Int],
  original: Table,
  latest: Table,
) -> Bool {
  if was.decision is not :open { return now == was }
  match item.proposals {
    [] => now == was
      or (now.decision is :confirmed(link)
        and now == Claim { ..was, decision: :confirmed(link) }
        and repeats_one_of(was, link.source, of, chosen)
        and not is_ruled_out(link.source, item, of, original, latest))
    [only]
        if not only.may_have_rivals
          and repeats_one_of(was, only.link.source, of, chosen)
          and not is_ruled_out(only.link.source, item, of, original, latest) => {
      now == Claim { ..was, decision: :confirmed(only.link) }
    }
    else => now == was
  }
}

// A figure that has just been confirmed, which its repeats can follow.
data Lead { figure: Repeatable, link: Link }

fn lead_of(it: Claim) -> Lead? {
  :confirmed(link) = it.decision else return none
  Lead { figure: try repeatable(it), link }
}

fn leads_among(of: Story, chosen: [Int]) -> List<Lead> {
  claim every it: Claim, found: Source {
    has_lead(it, found, result) == repeats_one_of(it, found, of, chosen)
  }

  chosen.filter_map(index => lead_of(of.claims[index]))
}

pub spec fn confirms_only_repeats(
  was: Story,
  now: Story,
  chosen: [Int],
  items: [Item],
  original: Table,
  latest: Table,
) -> Bool {
  now.claims.size == was.claims.size
    and items.size == was.claims.size
    and every index, it in was.claims {
      follows_fairly(it, now.claims[index], items[index], was, chosen, original, latest)
    }
}

// Confirms the repeats of the claims at these indexes, and returns how many that was.
pub fn confirm(
  edit of: Story,
  chosen: [Int],
  items: [Item],
  original: Table,
  latest: Table,
) -> Int {
  require items.size == of.claims.size
  claim confirms_only_repeats(old of, of, chosen, items, original, latest)
  claim of.characters() == (old of).characters()
  claim result == (old of).claims.count(is_open) - of.claims.count(is_open)

  leads = leads_among(of, chosen)

  // It takes a while to find the rows of a long table, and most figures have no repeats.
  if leads.is_empty() or not of.claims.any(it => is_open_repeat(it, leads)) { return 0 }
  prose = Prose.of(of, original, latest)
  var count = 0
  for index, item in items {
    invariant count == (old of).claims.count(is_open) - of.claims.count(is_open)
    invariant every later in index..items.size { of.claims[later] == (old of).claims[later] }
    invariant every done in 0..index {
      follows_fairly(
        (old of).claims[done],
        of.claims[done],
        items[done],
        old of,
        chosen,
        original,
        latest,
      )
    }

    link = sole_link(of.claims[index], item.proposals, leads, original, latest) else continue
    is_against = prose.rules_out_repeat(item, link.source, latest)
    prove is_against == is_ruled_out(link.source, item, old of, original, latest)
    if is_against { continue }
    prove repeats_one_of((old of).claims[index], link.source, old of, chosen)

    spec before = of.claims
    spec followed = Claim { ..before[index], decision: :confirmed(link) }
    of.decide(index, :confirmed(link))
    count += 1

    // Just this claim has changed, so one fewer is open. These steps keep the proof short.
    prove of.claims == before.with_item_at(index, followed)
    prove of.claims.count(is_open) == before.count(is_open) - 1
  }

  count
}

fn is_open(it: Claim) -> Bool { it.decision is :open }

fn is_open_repeat(it: Claim, leads: [Lead]) -> Bool {
  claim every found: Source { result or not is_open(it) or not has_lead(it, found, leads) }

  is_open(it) and repeatable(it) is some(figure) and leads.any(lead => figure.repeats(lead.figure))
}

spec fn has_lead(it: Claim, found: Source, leads: [Lead]) -> Bool {
  opaque

  repeatable(it) is some(figure) and any lead in leads {
    figure.repeats(lead.figure) and lead.link.source.is_same_as(found)
  }
}

// A number with several possible sources waits for the editor, even if it's a repeat.
fn sole_link(
  it: Claim,
  proposed: [Proposal],
  leads: [Lead],
  original: Table,
  latest: Table,
) -> Link? {
  claim if result is some(link) { is_open(it) and has_lead(it, link.source, leads) }
  claim proposed.is_empty()
    or result
      == if is_open(it)
          and proposed is [only]
          and not only.may_have_rivals
          and has_lead(it, only.link.source, leads) {
            some(only.link)
          } else {
            none
          }

  if it.decision is not :open { return none }
  figure = try repeatable(it)
  repeated = leads.filter(lead => figure.repeats(lead.figure))
  match proposed {
    [] => {
      links = repeated.filter_map(lead => lead.link_for(figure.said, original, latest))
      first = try links.first()
      if links.all(link => link.source == first.source) { first } else { none }
    }
    [only] if not only.may_have_rivals => {
      if repeated.any(lead => lead.link.source.is_same_as(only.link.source)) {
        only.link
      } else {
        none
      }
    }
    else => none
  }
}

// The link for a repeat that the search found nothing for. It can't have the figure's own, since
// "4,200,000" needs a rounding that "4.2 million" doesn't, and "12%" a direction that "fell 12%"
// has in its words.
fn Lead.link_for(self, said: Quantity, original: Table, latest: Table) -> Link? {
  claim if result is some(link) { link.source == @link.source }

  true_in = if @holds_in(latest) and not @holds_in(original) { latest } else { original }
  usual = by_hand.link(@link.source, :quantity(said), true_in)
  if stated_direction(said) is some(direction) and stated_direction(@figure.said) != direction {
    size = verdict.measure(said, usual, usual.source.value(true_in)) catch _ { return none }
    if size.sign() <= 0 or not proposals.can_go(usual.source, direction) { return none }
  }

  // A wrong figure's repeats mustn't be rounded until they pass.
  if not @holds_in(true_in) { return usual }
  (fewest, most) = (usual.rounded_zeros, rounding.most_zeros(:quantity(said)))
  rounded_zeros = rounding.tightest(:quantity(said), usual, true_in, fewest, most) else return usual
  Link { ..usual, rounded_zeros }
}

fn Lead.holds_in(self, in_table: Table) -> Bool {
  verdict.judge_in(in_table, :quantity(@figure.said), @link) is :holds
}

// It may be in a word such as "fell", or in a plus sign.
fn stated_direction(said: Quantity) -> Direction? {
  if said.amount is :figure(written) and written.sign == "+" { :up } else { said.direction() }
}
