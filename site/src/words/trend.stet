// Words that say which way something moved, and their opposites.
import ./scanner { Scanner }

pub type Direction = up | down

pub fn Direction.opposite(self) -> Direction {
  if self == :up { :down } else { :up }
}

// A `verb` is in the past tense, and can stand alone as a claim, as an `adverb` can in "up from". A
// `lead` only counts before a number, a `noun` before or after one, and a `comparison` after one.
pub type Role = verb | adverb | lead | noun | comparison

pub data Trend { word: Text, direction: Direction, role: Role, opposite: Text }

// A strong word's opposite is a mild one, since a plunge seldom turns into a surge.
const all: List<Trend> = pairs(:verb, "rose/fell risen/fallen increased/decreased grew/shrank")
  + pairs(:verb, "grown/shrunk climbed/dropped increased/declined")
  + pairs(:verb, "jumped/dropped surged/dropped soared/dropped spiked/dropped")
  + pairs(:verb, "increased/plunged increased/plummeted increased/slumped increased/dipped")
  + pairs(:adverb, "up/down")
  + pairs(:lead, "up/down rising/falling rises/falls increasing/decreasing growing/shrinking")
  + pairs(:lead, "climbing/dropping raised/cut raised/reduced")
  + pairs(:noun, "rise/fall increase/decrease jump/drop increase/decline gain/loss")
  + pairs(:noun, "surge/drop increase/reduction increase/cut growth/decline")
  + pairs(:comparison, "higher/lower more/fewer more/less above/below larger/smaller")

// Each pair has the word for up and then the word for down. A word's first entry is the one used.
fn pairs(role: Role, text: Str) -> List<Trend> {
  text.words().list().flat_map(pair => {
    (up, some(down)) = pair.cut('/') else panic("a pair has a slash")
    [
      Trend { word: up, direction: :up, role, opposite: down },
      Trend { word: down, direction: :down, role, opposite: up },
    ]
  })
}

pub fn read(edit scanner: Scanner, roles: [Role]) -> Trend? {
  all.first_where(trend => roles.has(trend.role) and scanner.skip_words(trend.word))
}

pub fn is_just_before(scanner: Scanner) -> Bool {
  scanner.is_after(all.filter(trend => trend.role != :comparison).map(trend => trend.word))
}

pub fn Trend.toward(self, direction: Direction) -> Trend {
  if direction == @direction { return self }
  Trend { word: @opposite, direction, role: @role, opposite: @word }
}

// "Increased" reads well after "has" and without it, which "rose" and "risen" don't.
pub fn plain_verb(direction: Direction, is_ongoing: Bool) -> Trend {
  var scanner = Scanner(if is_ongoing { "increasing" } else { "increased" })
  (read(edit scanner, Role.all) else panic("both words are listed")).toward(direction)
}

test "a word's opposite is listed, and points the other way" {
  for trend in all {
    var scanner = Scanner(trend.opposite)
    expect read(edit scanner, [trend.role])?.direction == trend.direction.opposite()
  }
}
