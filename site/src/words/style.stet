// The habits of a story, for when a correction can't take its style from the words it replaces.
import ./figure { Figure }
import ./wording { Wording }

pub data Style { percent_ending: Text = "%", has_commas: Bool = true, spells_small: Bool = true }

pub fn Style.of(wordings: [Wording]) -> Style {
  figures = wordings.filter_map(said => {
    if said is :quantity(quantity) and quantity.amount is :figure(written) { written } else { none }
  })

  thousands = figures.filter(written => written.whole_digits() >= 4)
  small = figures.filter(written => is_bare(written) and written.digits < 10)
  Style {
    percent_ending: figures.first_where(written => written.unit == :percent)?.ending else "%",
    has_commas: thousands.is_empty() or thousands.any(written => written.has_commas),
    spells_small: small.is_empty() or small.any(written => written.is_spelled),
  }
}

fn is_bare(written: Figure) -> Bool {
  written.places == 0 and written.digits >= 0 and written.text() == "{written.numeral()}"
}

// Writes other digits as `model` is written. A number that opens a sentence stays in words.
pub fn Style.rewrite(
  self,
  model: Figure,
  digits: Int,
  places: Size,
  opens_sentence: Bool,
) -> Figure {
  spelled_under = if not model.is_spelled {
    if @spells_small and is_bare(model) and model.digits >= 10 { 10 } else { 0 }
  } else if model.digits >= 10 or opens_sentence {
    100
  } else {
    10
  }

  is_one = digits == 1 and places == 0
  is_plural_noun = model.unit == :points and (model.ending.ends_with("s") or model.digits == 1)
  singular = model.ending.trim_suffix("s")
  Figure {
    ..model,
    digits,
    places,
    is_spelled: places == 0 and 0 <= digits < spelled_under,
    has_commas: if model.whole_digits() >= 4 { model.has_commas } else { @has_commas },
    ending: if not is_plural_noun {
      model.ending
    } else if is_one {
      singular
    } else {
      "{singular}s"
    },
  }
}
