// Words for so many times as much: "doubled", "twice", "threefold".
import ../numbers/precision { Hedge, Reading }
import ../numbers/ratio { Ratio }
import ./scanner { Scanner }
import ./spelling

// The part that the word plays in its sentence, which a replacement has to play too.
pub type Form = past | ongoing | noun | adverb | fold

pub data Multiple { word: Text, times: Int, form: Form }

pub const all: List<Multiple> = [
  Multiple { word: "doubled", times: 2, form: :past },
  Multiple { word: "tripled", times: 3, form: :past },
  Multiple { word: "trebled", times: 3, form: :past },
  Multiple { word: "quadrupled", times: 4, form: :past },
  Multiple { word: "doubling", times: 2, form: :ongoing },
  Multiple { word: "tripling", times: 3, form: :ongoing },
  Multiple { word: "quadrupling", times: 4, form: :ongoing },
  Multiple { word: "double", times: 2, form: :noun },
  Multiple { word: "triple", times: 3, form: :noun },
  Multiple { word: "quadruple", times: 4, form: :noun },
  Multiple { word: "twice", times: 2, form: :adverb },
] + List.filled_by(9, index => fold(index + 2))

fn fold(times: Int) -> Multiple {
  Multiple { word: "{spelling.spell(times)}fold", times, form: :fold }
}

// Nobody would call a rise of 50% "doubled", so these are held tighter than a whole number is:
// "doubled" is 1.9 to 2.1 times, and "roughly doubled" is 1.75 to 2.25.
pub fn Multiple.reading(self, hedge: Hedge) -> Reading {
  // It stands for its own number of times.
  claim result.hedge == hedge
  claim result.count * result.step.top.value() == @times * result.step.bottom.value()

  steps_in_one = if hedge.is_bound() { 1 } else if hedge == :plain { 5 } else { 2 }
  Reading { hedge, count: @times * steps_in_one, step: Ratio(1, steps_in_one) }
}

pub fn read(edit scanner: Scanner) -> Multiple? {
  all.first_where(multiple => scanner.skip_words(multiple.word))
}
