import ../numbers/ratio { Ratio }
import ../testing/samples { said }
import ../words/style { Style }
import ./source { Standing }

fn amount(top: Int, bottom: Int = 1) -> Value { :amount(Ratio(top, bottom)) }

fn percent(part: Int) -> Value { :share(Ratio.whole(part), Ratio.whole(100)) }

fn from_100(to: Int) -> Value { :change(Ratio.whole(100), Ratio.whole(to)) }

fn offers(words: Str, value: Value, zeros: Size = 0, setting: Setting = Setting {}) -> List<Text> {
  corrections(words, Link { source: :row_count, rounded_zeros: zeros }, value, setting)
}

test "a figure keeps its precision, its currency and its unit" {
  expect offers("1,204", amount(1311)) == ["1,311"]
  expect offers("1204", amount(1311)) == ["1311"]
  expect offers("$4.20 million", amount(4_495_000)) == ["$4.50 million"]
  expect offers("£3.1bn", amount(2_840_000_000)) == ["£2.8bn"]
  expect offers("12.0 per cent", percent(9)) == ["9.0 per cent"]
  expect offers("3 percentage points", amount(1)) == ["1 percentage point"]
}

test "a figure follows the story where its own digits can't tell" {
  expect offers("980", amount(1020)) == ["1,020"]
  expect offers("980", amount(1020), setting: Setting { style: Style { has_commas: false } })
    == ["1020"]
  expect offers("12", amount(8)) == ["eight"] and offers("eight", amount(12)) == ["12"]
  expect offers("Eight", amount(12), setting: Setting { opens_sentence: true }) == ["Twelve"]
  expect offers("12", amount(8), setting: Setting { opens_sentence: true }) == ["Eight"]
}

test "a story's style is read from its figures" {
  expect Style.of([said("4210"), said("7"), said("up 3 per cent")])
    == Style { percent_ending: " per cent", has_commas: false, spells_small: false }
}

test "a round figure stays round, and its hedge changes only if it has to" {
  expect offers("about 5,000", amount(6240), zeros: 3) == ["about 6,000", "about 6,200"]
  expect offers("almost 5,000", amount(5870), zeros: 3) == ["almost 6,000", "almost 5,900"]
  expect offers("nearly 5,000", amount(5120), zeros: 3) == ["more than 5,000", "more than 5,100"]
  expect offers("more than 400", amount(387), zeros: 2) == ["more than 300", "more than 380"]
  expect offers("nearly 50", amount(60), zeros: 1) == ["60"]
}

test "a bound that comes after its figure stays there" {
  expect offers("12,000 or more", amount(11_960), zeros: 3) == ["11,000 or more", "11,900 or more"]
  expect offers("half or more", percent(36)) == ["a third or more", "36%"]
}

test "a small value isn't written as zero" {
  expect offers("4 million", amount(310_000)) == ["0.3 million"]
  expect offers("about 5,000", amount(312), zeros: 3) == ["about 300", "about 310"]
}

test "a fraction becomes the nearest fraction, or a percentage" {
  expect offers("Nearly half", percent(52)) == ["More than half", "52%"]
  expect offers("nearly half", percent(32)) == ["nearly a third", "32%"]
  expect offers("two-thirds", percent(56)) == ["more than half", "56%"]
  expect offers("one in five", percent(14)) == ["one in seven", "14%"]
  expect offers("half", percent(25), setting: Setting { precedes_the: true })
    == ["a quarter of", "25% of"]
}

test "a multiple becomes another, or a percentage" {
  expect offers("more than doubled", from_100(188)) == ["nearly doubled", "increased by 88%"]
  expect offers("doubled", from_100(300)) == ["tripled", "increased by 200%"]
  expect offers("doubled", from_100(90)) == ["decreased by 10%"]
  expect offers("twice", from_100(160)) == ["1.6 times"]
  expect offers("threefold", from_100(160)) == ["1.6-fold"]
  expect offers("halved", from_100(70)) == ["decreased by 30%"]
}

test "a change that has turned round takes its word with it" {
  expect offers("rose 12%", from_100(97)) == ["fell 3%"]
  expect offers("a 12% rise", from_100(92)) == ["an 8% fall"]
  expect offers("dropped", from_100(101)) == ["climbed"]
}

test "nothing is offered if the word that's wrong is outside the claim" {
  expect offers("12%", from_100(97)).is_empty()
  expect offers("rose", from_100(100)).is_empty()
}

test "a rank gets its new place" {
  second = Standing { place: 2, out_of: 8, is_tied: false, leader: "Ash" }
  expect offers("highest", :standing(second)) == ["second-highest"]
  expect offers("third lowest", :standing(Standing { ..second, is_tied: true }))
    == ["joint second lowest"]
  expect offers("ranked 3rd", :standing(second)) == ["ranked 2nd"]
}

test "a figure or a fraction always has a correction" (top: u32, bottom: u16, zeros: u8) {
  words =
    each("412", "$4.20m", "nearly 5,000", "more than 30%", "at most six", "nearly half", "1 in 10")
  expect not offers(words, amount(top, bottom: Int(bottom) + 1), zeros: zeros % 4).is_empty()
}

test "a change by half takes no of, whatever follows it" {
  expect offers("fell by half", from_100(75), setting: Setting { precedes_the: true })[0]
    == "fell by a quarter"
}

test "a correction keeps its sentence's grammar" {
  expect offers("a 9% rise", from_100(111)) == ["an 11% rise"]
  expect offers("an 18% rise", from_100(280)) == ["a 180% rise"]
  expect offers("doubling", from_100(130)) == ["increasing by 30%"]
  tied = Standing { place: 2, out_of: 8, is_tied: true, leader: "Ash" }
  expect offers("ranked third", :standing(tied)) == ["ranked joint second"]
}

test "more than 1 million isn't corrected to more than 0 million" {
  expect offers("more than 1 million", amount(620_000)) == ["more than 0.6 million"]
}

test "a correction's figure is never under half of the real number, nor over twice it" (
  top: u16,
  shift: u8,
  zeros: u8,
) {
  hedge = each("", "about ", "nearly ", "more than ", "at least ", "less than ", "at most ")
  real = Ratio((1 + Int(top)) * 10.pow(shift % 6), 100)
  for figure in ["3", "5,000", "2%", "$1 million", "a million"] {
    for offered in offers("{hedge}{figure}", :amount(real), zeros: zeros % 4) {
      :quantity(words) = said(offered) else panic("a figure's correction is a figure")
      reading = words.reading(0)
      written = reading.step.times(reading.count)

      // Six more places are the most that a correction adds.
      if figure.ends_with("million") and real.compare(Ratio.whole(1)) < 0 { continue }
      expect written.times(2).compare(real) >= 0 and written.compare(real.times(2)) <= 0
    }
  }
}

test "a sentence that opens with A isn't taken to be in capitals" {
  expect offers("A 48%", percent(8), setting: Setting { opens_sentence: true }) == ["An 8%"]
}

test "a correction's article is the one that's spoken, with the story's capital" (number: u8) {
  opens_sentence = each(false, true)
  (currency, ending) =
    each(("", "%"), ("$", "M"), ("£", "m"), ("€", "bn"), ("¥", " million"), ("₹", "k"))
  old_words = "{if opens_sentence { "A" } else { "a" }} {currency}300{ending}"
  :quantity(model) = said("{currency}{number}{ending}") else panic("it's a figure")
  real = model.reading(0).step.times(number)
  article = if number is 8 | 11 | 18 | 80..=89 { "n" } else { "" }
  expect offers(old_words, :amount(real), setting: Setting { opens_sentence })[0]
    == "{old_words[..1]}{article} {currency}{number}{ending}"
}
