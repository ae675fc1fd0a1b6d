// Exact fractions. A verdict can turn on a tie, as when 2.675 is rounded to two places, and a
// float would get that wrong.
import big { Integer, power }

pub type Ratio { pub readonly top: Integer, pub readonly bottom: Integer }
  claim @bottom.value() > 0

// A fraction as a claim works it out, by the schoolbook's rules and with none of the code below.
pub spec data Exact { top: Int, bottom: Int = 1 }

pub spec fn Ratio.exact(self) -> Exact { Exact { top: @top.value(), bottom: @bottom.value() } }

pub spec fn Ratio.equals(self, wanted: Exact) -> Bool {
  wanted.bottom > 0 and @top.value() * wanted.bottom == wanted.top * @bottom.value()
}

pub spec fn Exact.plus(self, other: Exact) -> Exact {
  Exact { top: @top * other.bottom + other.top * @bottom, bottom: @bottom * other.bottom }
}

pub spec fn Exact.minus(self, other: Exact) -> Exact { @plus(other.times(-1)) }

pub spec fn Exact.times(self, factor: Int) -> Exact {
  Exact { top: @top * factor, bottom: @bottom }
}

pub spec fn Exact.over(self, base: Exact) -> Exact {
  Exact { top: @top * base.bottom, bottom: @bottom * base.top }
}

pub spec fn Exact.is_above(self, other: Exact) -> Bool { @top * other.bottom > other.top * @bottom }

pub spec fn exact_sum(values: [Ratio]) -> Exact {
  claim result.bottom > 0

  last = values.last() else return Exact { top: 0 }
  exact_sum(values[..values.size - 1]).plus(last.exact())
}

pub fn sum(values: [Ratio]) -> Ratio {
  claim result.equals(exact_sum(values))

  var total = Ratio.whole(0)
  for at, value in values {
    invariant total.equals(exact_sum(values[..at]))

    total = total.plus(value)
  }

  total
}

pub fn Ratio.whole(number: Int) -> Ratio {
  claim result.top.value() == number and result.bottom.value() == 1

  Ratio { top: Integer.from_int(number), bottom: Integer.from_int(1) }
}

pub fn Ratio.new(top: Int, bottom: Int) -> Ratio {
  require bottom > 0
  claim result.top.value() == top and result.bottom.value() == bottom

  Ratio { top: Integer.from_int(top), bottom: Integer.from_int(bottom) }
}

// Returns digits × 10^shift ÷ 10^places, so that 4.2 million is `decimal(42, 1, shift: 6)`.
pub fn Ratio.decimal(digits: Int, places: Size, shift: Size = 0) -> Ratio {
  claim result.top.value() == digits * power(10, shift)
  claim result.bottom.value() == power(10, places)

  ten = Integer.from_int(10)
  Ratio { top: Integer.from_int(digits).mul(ten.pow(shift)), bottom: ten.pow(places) }
}

// Returns -1, 0 or 1, as this is less than, equal to or more than the other.
pub fn Ratio.compare(self, other: Ratio) -> Int {
  spec gap = @top.value() * other.bottom.value() - other.top.value() * @bottom.value()
  claim result == if gap < 0 { -1 } else if gap == 0 { 0 } else { 1 }

  @top.mul(other.bottom).compare(other.top.mul(@bottom))
}

// How a number is written as a fraction makes no difference to its order.
pub proof fn order_is_kept(
  first: Ratio,
  same_as_first: Exact,
  second: Ratio,
  same_as_second: Exact,
) {
  require first.equals(same_as_first) and second.equals(same_as_second)
  claim first.exact().is_above(second.exact()) == same_as_first.is_above(same_as_second)

  // Both comparisons are put over the product of all four bottoms.
  spec (a, b, c, d) = (first.exact(), second.exact(), same_as_first, same_as_second)
  multiply_both_sides(a.top * c.bottom, c.top * a.bottom, b.bottom * d.bottom)
  multiply_both_sides(b.top * d.bottom, d.top * b.bottom, a.bottom * c.bottom)
}

pub fn Ratio.sign(self) -> Int {
  claim result == if @top.value() < 0 { -1 } else if @top.value() == 0 { 0 } else { 1 }

  @top.sign()
}

pub fn Ratio.negated(self) -> Ratio { Ratio { top: @top.neg(), bottom: @bottom } }

pub fn Ratio.abs(self) -> Ratio { Ratio { top: @top.abs(), bottom: @bottom } }

pub fn Ratio.plus(self, other: Ratio) -> Ratio {
  claim result.top.value() * @bottom.value() * other.bottom.value()
    == (@top.value() * other.bottom.value() + other.top.value() * @bottom.value())
      * result.bottom.value()
  claim every same: Exact {
    if @equals(same) { result.equals(same.plus(other.exact())) }
  }

  // A column's cells share a denominator, which this keeps from growing as they're added up.
  if @bottom.compare(other.bottom) == 0 {
    return Ratio { top: @top.add(other.top), bottom: copy @bottom }
  }

  Ratio {
    top: @top.mul(other.bottom).add(other.top.mul(@bottom)),
    bottom: @bottom.mul(other.bottom),
  }
}

pub fn Ratio.minus(self, other: Ratio) -> Ratio {
  claim result.equals(@exact().minus(other.exact()))
  claim result.sign() == @compare(other)

  @plus(other.negated())
}

pub fn Ratio.times(self, factor: Int) -> Ratio {
  Ratio { top: @top.mul(Integer.from_int(factor)), bottom: @bottom }
}

// Divides. Shares and growth mean nothing against a base of zero or less, so those give none.
pub fn Ratio.over(self, base: Ratio) -> Ratio? {
  claim (result is none) == (base.top.value() <= 0)
  claim if result is some(quotient) {
    quotient.top.value() == @top.value() * base.bottom.value()
      and quotient.bottom.value() == @bottom.value() * base.top.value()
  }

  claim every same: Exact {
    if result is some(quotient) and @equals(same) { quotient.equals(same.over(base.exact())) }
  }

  if base.top.compare(Integer.from_int(0)) <= 0 { return none }
  Ratio { top: @top.mul(base.bottom), bottom: @bottom.mul(base.top) }
}

pub fn Ratio.rounded(self, rounding: Round) -> Integer {
  @top.div_rounded(@bottom, rounding) else panic("the bottom is never zero")
}

pub fn Ratio.is_whole(self) -> Bool { @rounded(:floor).mul(@bottom) == @top }

// This is for sorting and for narrowing a search, and never for a verdict.
pub fn Ratio.approximate(self) -> F64 {
  @top.divide_to_float(@bottom) else panic("no table has a number that large")
}
