// A place in an order: "highest", "joint-second-lowest", "steepest fall", "ranked third".
import ./scanner { Scanner }
import ./spelling
import ./trend { Direction }

// The end of the order that places are counted from.
pub type End = top | bottom

pub type Form = superlative(word: Text, joint: Text) | ranked(verb: Text)

pub data Rank {
  place: Int,
  is_tied: Bool,
  form: Form,
  is_spelled: Bool = true,
  // Words such as "worst" don't say which end they mean.
  end: End? = none,
  // In "steepest fall", it's the falls that are ranked, and `ending` is " fall".
  movement: Direction? = none,
  ending: Text = "",
}

const superlatives: List<(Text, End?)> = entries(
  :top,
  "highest largest biggest greatest most fastest steepest sharpest longest busiest",
)
  + entries(:bottom, "lowest smallest fewest least slowest shortest cheapest")
  + entries(none, "best worst")

const rank_verbs: List<Text> = ["ranked", "ranks", "ranking", "placed", "came", "finished"]
const tie_words: List<Text> = ["joint", "equal"]

fn entries(end: End?, words: Str) -> List<(Text, End?)> {
  words.words().list().map(word => ("{word}", end))
}

pub fn Rank.text(self) -> Text {
  ordinal = spelling.ordinal(@place, is_spelled: @is_spelled)
  match @form {
    :ranked(verb) => if @is_tied { "{verb} joint {ordinal}" } else { "{verb} {ordinal}" }
    :superlative(word, joint) => {
      tie: Text = if @is_tied { "joint{joint}" } else { "" }
      place: Text = if @place > 1 { "{ordinal}{joint}" } else { "" }
      "{tie}{place}{word}{@ending}"
    }
  }
}

pub fn read(edit scanner: Scanner) -> Rank? {
  scanner.attempt(it => read_ranked(edit it)) else read_superlative(edit scanner)
}

fn read_ranked(edit scanner: Scanner) -> Rank? {
  verb = try rank_verbs.first_where(word => scanner.skip_words(word))
  if not scanner.skip_space() { return none }
  is_tied = scanner.skip_any(tie_words) and scanner.skip_space_or_hyphen()
  is_spelled = not scanner.is_at_digit()
  place = try spelling.read_ordinal(edit scanner)

  // In "ranked third highest", the superlative is the claim.
  var ahead = Scanner(scanner.text, at: scanner.at)
  if ahead.skip_space_or_hyphen() and ahead.read_entry(superlatives) is not none { return none }
  Rank { place, is_tied, form: :ranked(verb), is_spelled }
}

fn read_superlative(edit scanner: Scanner) -> Rank? {
  start = copy scanner.at
  is_tied = scanner.skip_any(tie_words) and scanner.skip_space_or_hyphen()
  is_spelled = not scanner.is_at_digit()
  place = scanner.attempt(it => spelling.read_ordinal(edit it))
  if place is not none and not scanner.skip_space_or_hyphen() { return none }
  joint = if scanner.at == start or scanner.since(start).has('-') { "-" } else { " " }
  (word, end) = try superlatives.first_where(entry => scanner.skip_words(entry.0))
  word_end = copy scanner.at
  moved = scanner.attempt(it => {
    if it.skip_space_or_hyphen() { trend.read(edit it, [:noun, :lead]) } else { none }
  })

  Rank {
    place: place else 1,
    is_tied,
    form: :superlative(word, joint),
    is_spelled,
    end,
    movement: moved?.direction,
    ending: scanner.since(word_end),
  }
}
