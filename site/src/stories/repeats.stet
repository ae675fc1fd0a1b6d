// A figure that a story gives more than once.
import ../numbers/ratio { Ratio }
import ../words/quantity { Quantity }
import ../words/wording
import ./story { Claim }

// A smaller whole number with no unit recurs by chance.
const least_count = 100

// A figure that can have repeats. Its `number` is the same however it's spelled, so that of "half"
// is 50, like that of "50%".
data Repeatable { said: Quantity, number: Ratio, currency: Text }

fn repeatable(it: Claim) -> Repeatable? {
  if it.mark is not none { return none }
  :quantity(said) = try wording.parse(it.words) else return none
  reading = said.reading(0)
  currency: Text = if said.amount is :figure(written) { written.currency } else { "" }
  found = Repeatable { said, number: reading.step.times(reading.count), currency }
  if found.is_small_count() { none } else { found }
}

fn Repeatable.is_small_count(self) -> Bool {
  @said.unit() == :plain
    and @currency.is_empty()
    and @number.is_whole()
    and @number.abs().compare(Ratio.whole(least_count)) < 0
}

fn Repeatable.repeats(self, other: Repeatable) -> Bool {
  @said.hedge == other.said.hedge
    and @said.unit() == other.said.unit()
    and @currency == other.currency
    and @number.compare(other.number) == 0
}
