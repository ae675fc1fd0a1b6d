// Drafts of what a claim could say instead, the likeliest first. They're only guesses, and
// corrections.stet keeps the ones that hold.
import ../numbers/precision { Hedge, in_steps }
import ../numbers/ratio { Ratio }
import ../words/figure { Figure }
import ../words/fraction { Fraction }
import ../words/multiple { Multiple }
import ../words/quantity { Amount, Quantity }
import ../words/rank { Rank }
import ../words/style { Style }
import ../words/trend
import ../words/wording { Wording }
import ./source { Value }
import ./verdict { Link }

// Where a claim stands in its story.
pub data Setting {
  style: Style = Style {},
  opens_sentence: Bool = false,
  // "Half" can come straight before "the", where any other share needs an "of".
  precedes_the: Bool = false,
  // A word such as "fell" comes straight before it.
  follows_trend: Bool = false,
}

// The most places that a draft adds, to keep a small value from being written as zero.
const max_extra_places = 6

pub type Drafter { link: Link, value: Value, setting: Setting }

pub fn Drafter.new(link: Link, value: Value, setting: Setting) -> Drafter {
  Drafter { link, value, setting }
}

// Each inner list has ways to say one thing, of which only the first that holds is worth offering.
pub fn Drafter.drafts(self, said: Wording) -> List<List<Wording>> {
  match (said, @value) {
    (:trend(verb), _) => [[:trend(verb.toward(verb.direction.opposite()))]]
    (:rank(rank), :standing(real)) => {
      [[:rank(Rank { ..rank, place: real.place, is_tied: real.is_tied })]]
    }
    (:rank(_), _) => []
    (:quantity(old_words), _) => {
      needs_hedge = old_words.needs_hedge(@setting.follows_trend)
      @quantities(old_words)
        .map(ways => ways.filter(draft => not needs_hedge or draft.hedge == old_words.hedge))
        .map(ways => ways.map(draft => Wording.quantity(draft)))
    }
  }
}

fn Drafter.quantities(self, said: Quantity) -> List<List<Quantity>> {
  match said.amount {
    :figure(written) => @figures(said, written)
    :fraction(part) => {
      // "Fell by half the next year" isn't half of anything.
      needs_of = @setting.precedes_the and said.movement is none
      model = Quantity { ..said, ends_in_of: said.ends_in_of or needs_of }
      @fractions(model, part) + @percentages(model)
    }
    :multiple(word) => @multiples(said, word)
    :halved => [@hedged(said, :halved)] + @as_percent_change(is_ongoing: false)
  }
}

// Turns the words to the way that the value really went, and returns its size that way. It's none
// if the direction is given elsewhere in the sentence, which a correction mustn't touch.
fn Drafter.aim(self, said: Quantity) -> (Quantity, Ratio)? {
  size = verdict.measure(said, @link, @value) catch _ { return none }
  if size.sign() > 0 or not verdict.is_movement(said, @link, @value) { return (said, size) }
  if size.sign() == 0 or said.movement is none { return none }
  (said.toward((try said.direction()).opposite()), size.negated())
}

// The story's own hedge comes first, unless the value is exact and needs none.
fn Drafter.hedged(self, said: Quantity, amount: Amount) -> List<Quantity> {
  draft = Quantity { ..said, amount, ends_in_of: said.ends_in_of and not is_half(amount) }
  (_, size) = @aim(draft) else return []
  reading = draft.reading(@link.rounded_zeros)
  is_exact = reading.step.times(reading.count).compare(size) == 0
  hedges: List<Hedge> = if is_exact {
    [said.hedge, :plain]
  } else {
    [said.hedge, :more_than, :nearly, :about]
  }

  hedges.map(hedge => draft.with_hedge(hedge))
}

fn is_half(amount: Amount) -> Bool { amount is :fraction(part) and part.text() == "half" }

// A round figure gets a second draft, with one more digit.
fn Drafter.figures(self, said: Quantity, written: Figure) -> List<List<Quantity>> {
  (aimed, size) = @aim(said) else return []
  rounding: Round = if said.hedge is :more_than | :at_least { :floor } else { :half_up }
  level = first_level(written, size, min(@link.rounded_zeros, written.trailing_zeros()), rounding)
  is_round = level > 0 or (level == 0 and written.scale > 0 and written.places == 0)
  levels: List<Int> = if is_round { [level, level - 1] } else { [level] }
  levels.map(each => @figures_at(aimed, written, size, each))
}

// A level is how many digits short of the figure's last one a draft is rounded, or how many past it
// if it's negative. The first keeps the figure's precision, unless that leaves too little of the
// number, as "about 1,000" does for 700, or "0 million" for 310,000.
fn first_level(written: Figure, size: Ratio, rounded_zeros: Size, rounding: Round) -> Int {
  if size.sign() == 0 { return rounded_zeros }
  for level in reverse -max_extra_places..=rounded_zeros {
    fewest_steps = if level > 0 { 3 } else if written.unit == :times { 2 } else { 1 }
    (_, steps) = digits_at(written, size, level, rounding) else return level
    if steps.abs() >= fewest_steps { return level }
  }

  rounded_zeros
}

// "More than" needs the number below the value, and "less than" the one above.
fn Drafter.figures_at(
  self,
  said: Quantity,
  written: Figure,
  size: Ratio,
  level: Int,
) -> List<Quantity> {
  places = written.places + max(0, -level)
  ways = [Round.half_up, :floor, :ceiling].flat_map(rounding => {
    (digits, _) = digits_at(written, size, level, rounding) else return []
    figure = @setting.style.rewrite(written, digits, places, @setting.opens_sentence)
    @hedged(said, :figure(figure))
  })

  ways.sorted_by(way => way.hedge != said.hedge)
}

// The digits to write for a value at this level, and the number of steps that they stand for.
fn digits_at(written: Figure, size: Ratio, level: Int, rounding: Round) -> (Int, Int)? {
  step = Ratio.decimal(1, written.places + max(0, -level), shift: written.scale + max(0, level))
  count = try in_steps(size, step).rounded(rounding).to_int()
  digits = try count.checked_mul(10.pow(max(0, level)))
  if digits == Int.min_value() { none } else { (digits, count) }
}

fn Drafter.fractions(self, said: Quantity, part: Fraction) -> List<List<Quantity>> {
  (aimed, size) = @aim(said) else return []
  share = size.approximate() / 100.0
  var choices = fraction.familiar
  if part.form is :odds(_, _) {
    choices += [(3, 10), (7, 10)]
    if (1.0 / share).round().to_int() is some(bottom) and 2 <= bottom <= 1000 {
      choices.push((1, bottom))
    }
  }

  choices.sort_by(((top, bottom)) => (F64(top) / F64(bottom) - share).abs())
  [choices.flat_map(((top, bottom)) => @hedged(aimed, :fraction(Fraction { ..part, top, bottom })))]
}

fn Drafter.percentages(self, said: Quantity) -> List<List<Quantity>> {
  written = Figure { digits: 1, unit: :percent, ending: @setting.style.percent_ending }
  @figures(Quantity { ..said.with_hedge(:plain), amount: :figure(written) }, written)
}

fn Drafter.multiples(self, said: Quantity, word: Multiple) -> List<List<Quantity>> {
  (_, size) = @aim(said) else return []
  alike = multiple.all
    .filter(other => other.form == word.form)
    .sorted_by(other => (F64(other.times) - size.approximate()).abs())

  in_words = alike.flat_map(other => @hedged(said, :multiple(other)))
  if word.form is :past | :ongoing {
    return [in_words] + @as_percent_change(is_ongoing: word.form == :ongoing)
  }

  ending = if word.form == :fold { "-fold" } else { " times" }
  written = Figure { digits: 10, places: 1, unit: :times, ending }
  [in_words] + @figures(Quantity { amount: :figure(written) }, written)
}

fn Drafter.as_percent_change(self, is_ongoing: Bool = false) -> List<List<Quantity>> {
  if @value is not :change(_, _) { return [] }
  movement = quantity.Movement.before(trend.plain_verb(:up, is_ongoing), " by ")
  @percentages(Quantity { amount: :fraction(fraction.half), movement })
}
