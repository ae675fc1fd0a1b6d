// How many of a figure's last zeros a link takes as rounding.
import ../tables/table { Table }
import ../words/quantity { Quantity }
import ../words/wording { Wording }
import ./verdict { Link }

// A bare figure is exact, and after a hedge its last zeros are rounding. But "about 100" doesn't
// mean 50 to 150, nor "nearly 40%" 35%, nor "just under 500" 450, so those keep a zero.
pub fn usual_zeros(said: Wording) -> Size {
  :quantity(Quantity { amount: :figure(written), hedge, hedge_words, .. }) = said else return 0
  zeros = written.trailing_zeros()
  if hedge == :plain or zeros == 0 { return 0 }
  is_tight = written.unit == :percent or hedge_words.starts_with("just")
  if is_tight or written.reading(hedge, zeros).count.abs() < 3 { zeros - 1 } else { zeros }
}

// A bare figure keeps two digits, and a hedged one may keep one, unless that's a 1.
pub fn most_zeros(said: Wording) -> Size {
  :quantity(Quantity { amount: :figure(written), hedge, .. }) = said else return 0
  zeros = written.trailing_zeros()
  count = written.reading(hedge, zeros).count.abs()
  if zeros > 0 and count < (if hedge == :plain { 10 } else { 2 }) { zeros - 1 } else { zeros }
}

// The fewest zeros, from `fewest` to `most`, with which the words hold for this link's source.
pub fn tightest(said: Wording, link: Link, in_table: Table, fewest: Size, most: Int) -> Size? {
  claim if result is some(rounded_zeros) {
    fewest <= rounded_zeros <= most
      and link.source.value(in_table) returns value
      and verdict.judge(said, Link { ..link, rounded_zeros }, value) is :holds
  }

  claim if link.source.value(in_table) returns value {
    every rounded_zeros in fewest..(result else most + 1) {
      verdict.judge(said, Link { ..link, rounded_zeros }, value) is not :holds
    }
  }

  value = link.source.value(in_table) catch _ { return none }
  for rounded_zeros in fewest..=most {
    if verdict.judge(said, Link { ..link, rounded_zeros }, value) is :holds { return rounded_zeros }
  }

  none
}
