// An amount with the words round it that a correction might have to change, as in "fell by nearly
// a third" or "an 8% rise".
import ../numbers/precision { Hedge, Reading }
import ./figure { Figure, Unit }
import ./fraction { Fraction }
import ./multiple { Multiple }
import ./scanner { Scanner }
import ./trend { Direction, Trend }

pub type Amount = figure(Figure) | fraction(Fraction) | multiple(Multiple) | halved

pub type Movement = before(trend: Trend, joint: Text) | after(trend: Trend)

pub data Quantity {
  amount: Amount,
  hedge: Hedge = :plain,
  hedge_words: Text = "",
  // The hedge comes after the amount, as in "400 or more", and its words begin with their joint.
  is_hedge_last: Bool = false,
  movement: Movement? = none,
  has_article: Bool = false,
  // A correction ends in "of" where "half the homes" has to become "a third of the homes".
  ends_in_of: Bool = false,
}

// A hedge's first entry has the words that a correction uses for it.
const hedges: List<(Text, Hedge)> = entries(:about, "about,around,roughly,approximately,close to")
  + entries(:nearly, "nearly,almost,just under,just below,just short of,slightly less than")
  + entries(:just_over, "just over,just above,slightly more than,a little over,a little more than")
  + entries(:more_than, "more than,over,well over,above,in excess of")
  + entries(:more_than, "greater than,higher than")
  + passing_verbs.map(verb => (verb, Hedge.more_than))
  + entries(:at_least, "at least,no fewer than,no less than,no lower than,upwards of")
  + entries(:at_least, "not fewer than,not less than")
  + entries(:less_than, "less than,fewer than,lower than,under,well under,below")
  + entries(:at_most, "at most,up to,no more than,not more than,no higher than,no greater than")

const passing_verbs: List<Text> = [
  "topped", "tops", "topping", "exceeded", "exceeds", "exceeding", "surpassed", "surpasses",
  "surpassing",
]

const last_hedges: List<(Text, Hedge)> = entries(:at_least, "or more,or higher,or above,or over")
  + entries(:at_most, "or fewer,or less,or lower,or below,or under")

fn entries(hedge: Hedge, list: Str) -> List<(Text, Hedge)> {
  list.split(',').list().map(words => ("{words}", hedge))
}

// Straight after a word such as "fell", these give the level that was reached.
const levels: List<Text> = [
  "above", "just above", "below", "just below", "under", "well under", "just short of",
  "higher than", "lower than",
]

const spans_of_time: List<Text> = ["years", "months", "weeks", "days", "decades"]

// A fraction is compared as a percentage, and a multiple as so many times.
pub fn Quantity.unit(self) -> Unit {
  match @amount {
    :figure(written) => written.unit
    :fraction(_) | :halved => :percent
    :multiple(_) => :times
  }
}

pub fn Quantity.direction(self) -> Direction? {
  if @amount is :halved { return :down }
  match try @movement {
    :before(trend, _) | :after(trend) => trend.direction
  }
}

// Whether its sentence would say something else without the hedge. "Topped" is the verb itself, and
// "fell below 400" would become the size of the fall.
pub fn Quantity.needs_hedge(self, follows_trend: Bool) -> Bool {
  passing_verbs.has(@hedge_words) or (follows_trend and levels.has(@hedge_words))
}

pub fn Quantity.reading(self, rounded_zeros: Size) -> Reading {
  claim result.hedge == @hedge
  claim if @amount is :figure(written) { result == written.reading(@hedge, rounded_zeros) }

  match @amount {
    :figure(written) => written.reading(@hedge, rounded_zeros)
    :fraction(part) => part.reading(@hedge)
    :multiple(word) => word.reading(@hedge)
    :halved => fraction.half.reading(@hedge)
  }
}

// Changes the hedge, and keeps the story's own words for it if it's the same one.
pub fn Quantity.with_hedge(self, hedge: Hedge) -> Quantity {
  if hedge == @hedge { return self }
  hedge_words = hedges.first_where(entry => entry.1 == hedge)?.0 else ""
  Quantity { ..self, hedge, hedge_words, is_hedge_last: false }
}

pub fn Quantity.toward(self, direction: Direction) -> Quantity {
  movement: Movement = match @movement else return self {
    :before(trend, joint) => :before(trend.toward(direction), joint)
    :after(trend) => :after(trend.toward(direction))
  }

  Quantity { ..self, movement }
}

pub fn Quantity.text(self) -> Text {
  var words: Text = match @amount {
    :figure(written) => written.text()
    :fraction(part) => part.text()
    :multiple(word) => word.word
    :halved => "halved"
  }

  if @hedge != :plain {
    words = if @is_hedge_last { "{words}{@hedge_words}" } else { "{@hedge_words} {words}" }
  }

  match @movement {
    some(:before(trend, joint)) => words = "{trend.word}{joint}{words}"
    some(:after(trend)) => words = "{words} {trend.word}"
    none => {}
  }

  if @has_article { words = "{article_for(words)} {words}" }
  if @ends_in_of { "{words} of" } else { words }
}

fn article_for(words: Str) -> Str {
  // A currency's sign is spoken after its number.
  first = figure.currencies
      .filter(sign => sign.char_count() == 1)
      .filter_map(sign => words.strip_prefix(sign))
      .first()
    else words
  digits = first.bytes.skip(0, ascii_set("0123456789"))
  is_eleven_or_eighteen = digits % 3 == 2 and (first.starts_with("11") or first.starts_with("18"))
  has_vowel_sound =
    first.get(0) is some('a' | 'e' | 'i' | 'o' | '8') and not first.starts_with("one")
  if has_vowel_sound or is_eleven_or_eighteen { "an" } else { "a" }
}

pub fn read(edit scanner: Scanner) -> Quantity? {
  if scanner.attempt(it => read_moved(edit it)) is some(found) { return found }
  if not (scanner.skip_any(["a", "an"]) and scanner.skip_space()) { return none }
  found = try read_moved(edit scanner)

  // The article only belongs to the claim where a new figure or word could change it.
  match (found.amount, found.movement) {
    (_, some(:before(trend, _))) if trend.role != :noun => none
    (:figure(_), _) | (_, some(:before(_, _))) => Quantity { ..found, has_article: true }
    else => none
  }
}

fn read_moved(edit scanner: Scanner) -> Quantity? {
  if scanner.attempt(it => read_with_trend_first(edit it)) is some(found) { return found }
  found = try read_hedged(edit scanner)
  if not found.can_move() { return found }
  after = scanner.attempt(it => if it.skip_space() {
    trend.read(edit it, [:noun, :comparison])
  } else {
    none
  })

  Quantity { ..found, movement: after.map(word => Movement.after(word)) }
}

fn read_with_trend_first(edit scanner: Scanner) -> Quantity? {
  word = try trend.read(edit scanner, [:verb, :lead, :noun])
  if not scanner.skip_space() { return none }
  joint = scanner.read_entry([("by", " by "), ("of", " of "), ("up to", " up to ")]) else " "
  _ = scanner.skip_space()
  found = try read_hedged(edit scanner)

  // Neither "rose over three years" nor "fell below 5%" says by how much.
  is_period = found.hedge_words == "over" and scanner.is_before(spans_of_time)
  is_level = joint == " " and found.needs_hedge(true)
  if is_period or is_level or not found.can_move() { return none }
  Quantity { ..found, movement: some(:before(word, joint)) }
}

fn Quantity.can_move(self) -> Bool {
  match @amount {
    :figure(written) => written.unit != :times and written.sign.is_empty()
    :fraction(_) => true
    :multiple(_) | :halved => false
  }
}

// Whether an "up to" that began here would be a ceiling. Anywhere else it may be a number that was
// reached, so its figure is read as if the words weren't there.
pub fn allows_ceiling(scanner: Scanner) -> Bool { scanner.is_after(["by", "of"]) }

fn read_hedged(edit scanner: Scanner) -> Quantity? {
  start = Scanner(scanner.text, at: scanner.at)
  (hedge_words, hedge) = hedges.first_where(entry => scanner.skip_words(entry.0))
    else return read_with_hedge_last(edit scanner)

  if hedge_words == "up to" and not allows_ceiling(start) { return none }
  if not scanner.skip_space() { return none }
  Quantity { amount: try read_amount(edit scanner), hedge, hedge_words }
}

fn read_with_hedge_last(edit scanner: Scanner) -> Quantity? {
  amount = try read_amount(edit scanner)
  start = copy scanner.at
  hedge = scanner.attempt(it => read_last_hedge(edit it)) else return Quantity { amount }
  Quantity { amount, hedge, hedge_words: scanner.since(start), is_hedge_last: true }
}

fn read_last_hedge(edit scanner: Scanner) -> Hedge? {
  if scanner.skip_words("+") or scanner.skip_words("-plus") { return :at_least }
  if not scanner.skip_space() { return none }
  hedge = try scanner.read_entry(last_hedges)

  // In "412 or more than 40%", those words belong to the next figure.
  if scanner.is_before(["than"]) or scanner.rest().trim_start().bytes.first()?.is_digit() == true {
    return none
  }

  hedge
}

fn read_amount(edit scanner: Scanner) -> Amount? {
  if scanner.skip_words("halved") { return :halved }
  if multiple.read(edit scanner) is some(word) { return :multiple(word) }

  // "Half a million" is a figure and "one in five" is a fraction, so the longer reading wins.
  var as_fraction = Scanner(scanner.text, at: scanner.at)
  part = as_fraction.attempt(it => fraction.read(edit it))
  written = scanner.attempt(it => figure.read(edit it))
  if as_fraction.at <= scanner.at { return :figure(try written) }
  scanner.at = as_fraction.at
  :fraction(try part)
}
