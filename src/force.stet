// An exact force, and how the report writes it.
import big { Integer }
import ./fraction { Fraction }
import ./rounding

// It's `ratio` times the square root of `square`, since a bar's length is seldom a fraction.
pub data Force { ratio: Fraction, square: Integer } where square.sign() > 0

pub fn Force.sign(self) -> Int { @ratio.top.sign() }

// Compares their sizes, whatever their signs.
pub fn Force.exceeds(self, other: Force) -> Bool {
  @squared_times(other.ratio.bottom).compare(other.squared_times(@ratio.bottom)) > 0
}

// Returns its size as a share of that of `largest`, which mustn't be 0 or smaller than this.
pub fn Force.share_of(self, largest: Force) -> F64 {
  square = @squared_times(largest.ratio.bottom)
      .divide_to_float(largest.squared_times(@ratio.bottom))
    else panic("the share is at most 1")
  square.sqrt()
}

// Multiplies the force by its own denominator and by `factor`, and squares that. The result is a
// whole number, so two forces can be compared exactly.
fn Force.squared_times(self, factor: Integer) -> Integer {
  @ratio.top.mul(factor).pow(2).mul(@square)
}

// Returns its size to three decimals, with halves rounded up.
pub fn Force.size_text(self) -> Text {
  rounding.root_text(@ratio.top.pow(2).mul(@square), @ratio.bottom.pow(2))
}

// Only a force of exactly 0 is "0", and a tiny one keeps its sign.
pub fn Force.signed_text(self) -> Text {
  if @sign() == 0 { "0" } else if @sign() < 0 { "-{@size_text()}" } else { @size_text() }
}
