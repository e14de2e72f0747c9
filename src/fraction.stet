// Exact fractions, for numbers whose common denominator would be far longer than any one of theirs.
import big { Integer }
import ./vector

// It's in lowest terms, with its sign on top.
pub type Fraction { pub readonly top: Integer, pub readonly bottom: Integer }
  claim @bottom.value() != 0

pub fn Fraction.of(top: Integer, bottom: Integer) -> Fraction {
  require not bottom.is_zero()
  claim result.top.value() * bottom.value() == top.value() * result.bottom.value()

  lowest = vector.lowest_terms(top, bottom)
  Fraction { top: lowest.0, bottom: lowest.1 }
}

pub spec fn Fraction.equals(self, top: Int, bottom: Int) -> Bool {
  @top.value() * bottom == top * @bottom.value()
}

pub fn Fraction.whole(number: Integer) -> Fraction {
  Fraction { top: number, bottom: Integer.from_int(1) }
}

pub fn Fraction.zero() -> Fraction { Fraction.whole(Integer.from_int(0)) }

pub fn Fraction.plus(self, other: Fraction) -> Fraction {
  Fraction.of(@top.mul(other.bottom).add(other.top.mul(@bottom)), @bottom.mul(other.bottom))
}

pub fn Fraction.times(self, factor: Integer) -> Fraction { Fraction.of(@top.mul(factor), @bottom) }

pub fn Fraction.over(self, divisor: Integer) -> Fraction { Fraction.of(@top, @bottom.mul(divisor)) }

pub fn Fraction.divided_by(self, divisor: Fraction) -> Fraction {
  claim result.top.value() * @bottom.value() * divisor.top.value()
    == @top.value() * divisor.bottom.value() * result.bottom.value()

  Fraction.of(@top.mul(divisor.bottom), @bottom.mul(divisor.top))
}

// Most of the time goes on finding lowest terms, so the product isn't put in them first.
pub fn Fraction.minus_product(self, first: Fraction, second: Fraction) -> Fraction {
  claim result.top.value() * @bottom.value() * first.bottom.value() * second.bottom.value()
    == result.bottom.value() * (
      @top.value() * first.bottom.value() * second.bottom.value()
        - first.top.value() * second.top.value() * @bottom.value()
    )

  (top, bottom) = (first.top.mul(second.top), first.bottom.mul(second.bottom))
  Fraction.of(@top.mul(bottom).sub(top.mul(@bottom)), @bottom.mul(bottom))
}

// Returns the fractions' numerators over their least common denominator, and then that.
pub fn over_one_denominator(fractions: [Fraction]) -> (List<Integer>, Integer) {
  claim result.0.size == fractions.size and result.1.value() != 0

  var common = Integer.from_int(1)
  for each in fractions { common = common.mul(Fraction.of(common, each.bottom).bottom) }
  (fractions.map(each => each.top.mul(vector.divide_exactly(common, each.bottom))), common)
}
