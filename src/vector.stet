// Sparse vectors of whole numbers of any size.
//
// The equations in this program all have 0 on one side, so a solution stays one when it's scaled.
// A vector therefore stands for fractions over a common denominator, which needn't be stored.
import big { Integer, Nat }

// An index that has no entry holds 0.
pub type Vector { pub readonly entries: Map<Int, Integer> }

// Returns the vector with 1 at `index`, and 0 everywhere else.
pub fn Vector.unit(index: Int) -> Vector {
  var entries = Map<Int, Integer>()
  entries[index] = Integer.from_int(1)
  Vector { entries }
}

pub fn Vector.at(self, index: Int) -> Integer { @entries.get(index) else Integer.from_int(0) }

pub fn Vector.scale(edit self, factor: Integer) {
  if factor.to_int() == 1 { return }
  for _, edit entry in @entries { entry = entry.mul(factor) }
}

pub fn Vector.subtract_multiple(edit self, factor: Integer, other: Vector) {
  for index, entry in other.entries {
    difference = @at(index).sub(factor.mul(entry))
    if difference.is_zero() { @entries.swap_remove(index) } else { @entries[index] = difference }
  }
}

// Divides the entries by their common factor, which keeps them from growing without end.
pub fn Vector.reduce(edit self) {
  divisor = @common_factor()
  if divisor.to_int() == 1 { return }
  for _, edit entry in @entries { entry = divide_exactly(entry, divisor) }
}

fn Vector.common_factor(self) -> Integer {
  var factor = Nat.zero()
  for _, entry in @entries {
    factor = entry.magnitude.gcd(factor)
    if factor.to_u64() == 1 { break }
  }

  if factor.is_zero() { Integer.from_int(1) } else { factor.to_integer() }
}

// Returns the fraction's numerator and its denominator, which is positive.
pub fn lowest_terms(numerator: Integer, denominator: Integer) -> (Integer, Integer) {
  require not denominator.is_zero()

  common = numerator.magnitude.gcd(denominator.magnitude)
  divisor = Integer.from_sign_and_magnitude(denominator.negative, common)
  (divide_exactly(numerator, divisor), divide_exactly(denominator, divisor))
}

fn divide_exactly(number: Integer, divisor: Integer) -> Integer {
  division = number.div_rem_truncated(divisor) else panic("a common factor isn't 0")
  if not division.remainder.is_zero() { panic("a common factor leaves no remainder") }
  division.quotient
}

test "a fraction is put in lowest terms, with its sign on top" {
  (top, bottom) = lowest_terms(Integer.from_int(6), Integer.from_int(-4))
  expect "{top}/{bottom}" == "-3/2"
}

test "an entry that cancels is dropped, and the rest are reduced" {
  var vector = Vector.unit(0)
  vector.scale(Integer.from_int(6))
  vector.subtract_multiple(Integer.from_int(4), Vector.unit(1))
  vector.subtract_multiple(Integer.from_int(5), Vector.unit(2))
  vector.subtract_multiple(Integer.from_int(-5), Vector.unit(2))
  vector.reduce()
  expect vector.entries.map((index, entry) => "{index}: {entry}") == ["0: 3", "1: -2"]
}
