// Why a correction that's true by itself may spoil the words round it, which the page doesn't read.
import ../links/source { Source, Term }
import ../links/verdict { Link }
import ../numbers/ratio { Ratio }
import ../proposals/layout { Layout }
import ../proposals/proposals
import ../tables/table { Table }
import ../words/quantity { Amount }
import ../words/quotations
import ../words/sentences { Span }
import ../words/wording { Wording }
import ./judging
import ./story { Claim, Story }

pub table Warning | reason: Str {
  reverses        | "This reverses a direction."
  levels          | "This turns a rise or a fall into no change."
  no_longer_rose  | "This number rose from the period before, and no longer does."
  no_longer_fell  | "This number fell from the period before, and no longer does."
  count_of_one    | "This changes a count to or from one."
  percentage      | "This turns a word into a percentage."
  rank            | "The page can't always tell which words are about the table's ranking."
  beside_mark     | "Words that you marked in this sentence are broken or can't be checked."
}

// `shape` is the original's.
pub fn about(
  words: Str,
  correction: Str,
  link: Link,
  original: Table,
  shape: Layout,
  latest: Table,
) -> List<Warning> {
  claim wording.parse(words) is not some(:rank(_)) or not result.is_empty()

  // "The most recent figures" reads as a rank too.
  if wording.parse(words) is some(:rank(_)) { return [:rank] }

  var found = List<Warning>()
  if wording.parse(words) is some(was) and wording.parse(correction) is some(now) {
    (old_way, new_way) = (sign_of_move(was, link.source), sign_of_move(now, link.source))
    if old_way != 0 and new_way != old_way {
      found.push(if new_way == 0 { :levels } else { :reverses })
    }

    if was is :quantity(before) and now is :quantity(after) {
      if is_one(before.amount) != is_one(after.amount) { found.push(:count_of_one) }
      if before.amount is :multiple(_) | :halved
          and after.amount is :figure(_)
          and after.unit() == :percent {
        found.push(:percentage)
      }
    }
  }

  (:amount(term) | :proportion(term)) = link.source else return found
  if shape.periods_before(term)
        .filter_map(earlier => lost_move(earlier, term, original, latest))
        .first()
      is some(lost) {
    found.push(lost)
  }

  found
}

// Returns 1 if the words give a rise, -1 if they give a fall, and 0 if they give neither.
fn sign_of_move(said: Wording, of: Source) -> Int {
  match said {
    :rank(_) => 0
    :trend(verb) => if verb.direction == :up { 1 } else { -1 }
    :quantity(amount) => {
      if amount.direction() is some(direction) {
        return if direction == :up { 1 } else { -1 }
      }

      if not proposals.is_change(of) { return 0 }

      // A change's sign is its direction, and "0.8 times" is a fall.
      reading = amount.reading(0)
      unchanged = Ratio.whole(if amount.unit() == :times { 1 } else { 0 })
      reading.step.times(reading.count).compare(unchanged)
    }
  }
}

// "1 million", "1.0" and "$1" have the same words round them as any other figure.
fn is_one(amount: Amount) -> Bool {
  :figure(written) = amount else return false
  written.digits.abs() == 1
    and written.places == 0
    and written.ending.is_empty()
    and written.currency.is_empty()
}

// If the revision has no number for the earlier period, the original's is the one to go by.
fn lost_move(earlier: Term, later: Term, original: Table, latest: Table) -> Warning? {
  start = try number(earlier, original)
  was = (try number(later, original)).compare(start)
  now = (try number(later, latest)).compare(number(earlier, latest) else start)
  if was == 0 or now == was { none } else if was > 0 { :no_longer_rose } else { :no_longer_fell }
}

fn number(term: Term, in_table: Table) -> Ratio? {
  term.value(in_table) catch _ { return none }
}

pub spec fn is_unwarned(
  words: Str,
  correction: Str,
  link: Link?,
  original: Table,
  latest: Table,
) -> Bool {
  opaque

  claim not result or wording.parse(words) is not some(:rank(_))

  link is some(chosen)
    and about(words, correction, chosen, original, Layout.of(original), latest).is_empty()
}

pub spec fn is_in_quotation(of: Story, index: Int) -> Bool {
  0 <= index < of.claims.size and any quotation in quotations.find(of.text()) {
    quotation.start <= of.head(index).size < quotation.end
  }
}

// Whether the claim's sentence has one of the editor's own that's broken or can't be checked.
pub spec fn is_beside_wrong_mark(of: Story, index: Int, latest: Table) -> Bool {
  0 <= index < of.claims.size and any sentence in sentences.sentences(of.text()) {
    sentence.start <= of.head(index).size < sentence.end and has_wrong_mark(sentence, of, latest)
  }
}

spec fn has_wrong_mark(sentence: Span, of: Story, latest: Table) -> Bool {
  any index, it in of.claims {
    is_wrong_mark(it, latest) and sentence.start <= of.head(index).size < sentence.end
  }
}

fn is_wrong_mark(it: Claim, latest: Table) -> Bool {
  it.mark is not none and judging.status(it, 0, latest).is_wrong
}

// Those of these sentences that have such a mark.
pub fn with_wrong_marks(all: [Span], of: Story, latest: Table) -> List<Span> {
  claim every sentence in all { result.has(sentence) == has_wrong_mark(sentence, of, latest) }
  claim every sentence in result { all.has(sentence) }

  var found = List<Span>()
  for index, span in of.spans() {
    invariant every sentence in found { all.has(sentence) }

    // It has the sentences of the wrong marks so far.
    invariant every sentence in all {
      found.has(sentence) == any done in 0..index {
        is_wrong_mark(of.claims[done], latest)
          and sentence.start <= of.head(done).size < sentence.end
      }
    }

    if is_wrong_mark(of.claims[index], latest) {
      found += all.filter(sentence => sentence.has(span.start))
    }
  }

  found
}
