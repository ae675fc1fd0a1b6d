// Parts of a whole in words: "half", "two-thirds", "one in five".
import ../numbers/precision { Hedge, Reading }
import ../numbers/ratio { Exact, Ratio }
import ./figure
import ./scanner { Scanner }
import ./spelling

pub type Form =
  | named(joint: Text, says_one: Bool)
  // In "one in 10" the top is spelled, and the bottom is spelled only if it's under ten.
  | odds(joint: Text, is_spelled: Bool)

pub data Fraction { top: Int, bottom: Int, form: Form } where 0 < top < bottom <= 1000

const names: List<(Text, Int)> = [
  ("third", 3), ("quarter", 4), ("fifth", 5), ("sixth", 6), ("eighth", 8), ("tenth", 10),
]

// The fractions that a story would use, simplest first.
pub const familiar: List<(Int, Int)> = [
  (1, 2), (1, 3), (2, 3), (1, 4), (3, 4), (1, 5), (2, 5), (3, 5), (4, 5), (1, 10), (9, 10), (1, 6),
  (1, 8),
]

pub const half = Fraction { top: 1, bottom: 2, form: :named("-", false) }

// "Seven in 10" is a figure with a last digit. Other fractions have none, so their step is a fifth
// of their smallest part: "about a quarter" is 22.5% to 27.5%. A bare "half" is held tighter, since
// 54% is plainly a majority.
pub fn Fraction.reading(self, hedge: Hedge) -> Reading {
  // It stands for its own percentage, and its step is one part or at most a fifth of one.
  claim result.hedge == hedge
  claim result.step.equals(Exact { top: 100 * @top, bottom: @bottom * result.count })
  claim if @form is :odds(_, _) and @top >= 2 and @bottom is 10 | 100 {
    result.count == @top
  } else {
    result.count >= 5 * @top
  }

  has_last_digit = @form is :odds(_, _) and @top > 1 and @bottom is 10 | 100
  steps_in_part = if has_last_digit { 1 } else if @bottom == 2 and hedge == :plain { 10 } else { 5 }
  Reading { hedge, count: @top * steps_in_part, step: Ratio(100, @bottom * steps_in_part) }
}

pub fn Fraction.text(self) -> Text {
  match @form {
    :odds(joint, true) if @bottom < 10 => "{spelling.spell(@top)}{joint}{spelling.spell(@bottom)}"
    :odds(joint, true) => "{spelling.spell(@top)}{joint}{@bottom.with_commas()}"
    :odds(joint, false) => "{@top}{joint}{@bottom.with_commas()}"
    :named(_, _) if @bottom == 2 => "half"
    :named(joint, says_one) => {
      name =
        names.first_where(entry => entry.1 == @bottom)?.0 else panic("it's a familiar fraction")
      if @top > 1 { return "{spelling.spell(@top)}{joint}{name}s" }
      if says_one { return "one{joint}{name}" }
      if name == "eighth" { "an eighth" } else { "a {name}" }
    }
  }
}

pub fn read(edit scanner: Scanner) -> Fraction? {
  if scanner.skip_any(["one-half", "half"]) { return half }
  scanner.attempt(it => read_named(edit it)) else read_odds(edit scanner)
}

fn read_named(edit scanner: Scanner) -> Fraction? {
  has_article = scanner.skip_any(["a", "an"])
  top = if has_article { 1 } else { try spelling.read_number(edit scanner) }
  joint = try read_joint(edit scanner)
  plural = if top > 1 { "s" } else { "" }
  bottom = try scanner.read_entry(names.map(((name, parts)) => ("{name}{plural}", parts)))
  if not 0 < top < bottom { return none }
  form: Form = if has_article { :named("-", false) } else { :named(joint, top == 1) }
  Fraction { top, bottom, form }
}

fn read_odds(edit scanner: Scanner) -> Fraction? {
  top = try read_count(edit scanner)
  gap = try read_joint(edit scanner)
  word = try scanner.read_entry([("in", "in"), ("out of", "out of")])
  _ = try read_joint(edit scanner)
  bottom = try read_count(edit scanner)

  // Other pairs are likelier to be two counts, as in "12 in 40 schools" or "six out of eight".
  is_odds = bottom.digits is 10 | 100 or (word == "in" and (top.digits == 1 or bottom.digits <= 5))
  if not (is_odds and 0 < top.digits < bottom.digits <= 1000) { return none }
  form = Form.odds("{gap}{word}{gap}", top.is_spelled)
  Fraction { top: top.digits, bottom: bottom.digits, form }
}

fn read_count(edit scanner: Scanner) -> figure.Figure? {
  found = try figure.read(edit scanner)
  is_bare = found.places == 0 and found.ending.is_empty() and found.currency.is_empty()
  if is_bare { found } else { none }
}

fn read_joint(edit scanner: Scanner) -> Text? {
  if scanner.skip("-") { "-" } else if scanner.skip_space() { " " } else { none }
}
