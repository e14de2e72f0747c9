// Rounds forces and lengths for the report. Both are square roots of exact fractions.
import big { Integer }

// Returns the square root of `top` over `bottom` to three decimals, with halves rounded up. `top`
// mustn't be negative, and `bottom` has to be positive.
pub fn root_text(top: Integer, bottom: Integer) -> Text {
  // Rounding down, before and after the root, gives the whole number of half thousandths in it.
  scaled = top.mul_int(2000 * 2000).div_rem_floor(bottom) else panic("a denominator isn't 0")
  halves = scaled.quotient.magnitude.sqrt().to_integer()
  digits = halves.add_int(1).shr(1).decimal().pad_start(4, '0')
  "{digits[..digits.size - 3]}.{digits[digits.size - 3..]}"
}
