// Sparse vectors of whole numbers of any size.
//
// The equations in this program all have 0 on one side, so a solution stays one when it's scaled.
// A vector therefore stands for fractions over a common denominator, which needn't be stored.
import big { Integer, Nat }

// An index holds 0 just when it has no entry.
pub type Vector { pub readonly entries: Map<Size, Integer> }
  claim every _, entry in @entries { entry.value() != 0 }

pub spec fn Vector.value(self, index: Size) -> Int {
  if @entries.get(index) is some(entry) { entry.value() } else { 0 }
}

// A whole number of any size for each index, for claims to range over. Those past the end are 0.
pub spec data Values { numbers: List<Int> }

pub spec fn Values.at(self, index: Int) -> Int {
  if 0 <= index < @numbers.size { @numbers[index] } else { 0 }
}

pub spec fn Values.is_zero_from(self, start: Int) -> Bool {
  every index: Size {
    if index >= start { @at(index) == 0 }
  }
}

pub spec fn Values.is_zero(self) -> Bool { @is_zero_from(0) }

pub spec fn Vector.values(self) -> Values {
  opaque

  claim every index: Size { result.at(index) == @value(index) }

  last = @entries.keys().max() else return Values { numbers: [] }
  Values { numbers: @first_values(last + 1) }
}

spec fn Vector.first_values(self, count: Int) -> [Int] {
  require 0 <= count <= Size.largest() + 1
  claim result.size == count
  claim every index in 0..count { result[index] == @value(index) }

  if count == 0 { [] } else { @first_values(count - 1) + [@value(count - 1)] }
}

// Returns the vector with 1 at `index`, and 0 everywhere else.
pub fn Vector.unit(index: Size) -> Vector {
  claim every other: Size {
    result.value(other) == if other == index { 1 } else { 0 }
  }

  var entries = Map<Size, Integer>()
  entries[index] = Integer.from_int(1)
  Vector { entries }
}

pub fn Vector.of(numbers: [Integer]) -> Vector {
  claim every index: Size {
    result.value(index) == if index < numbers.size { numbers[index].value() } else { 0 }
  }

  var entries = Map<Size, Integer>()
  for index, number in numbers {
    if not number.is_zero() { entries[index] = number }
  }

  Vector { entries }
}

pub fn Vector.at(self, index: Size) -> Integer {
  claim result.value() == @value(index)

  @entries.get(index) else Integer.from_int(0)
}

pub fn Vector.scale(edit self, factor: Integer) {
  proved require factor.value() != 0
  claim every index: Size { @value(index) == factor.value() * (old self).value(index) }

  if factor.to_int() == 1 { return }
  for _, edit entry in @entries { entry = entry.mul(factor) }
}

pub fn Vector.subtract_multiple(edit self, factor: Integer, other: Vector) {
  claim every index: Size {
    @value(index) == (old self).value(index) - factor.value() * other.value(index)
  }

  for index, entry in other.entries {
    difference = @at(index).sub(factor.mul(entry))
    if difference.is_zero() { @entries.swap_remove(index) } else { @entries[index] = difference }
  }
}

// Divides the entries by their common factor, which keeps them from growing without end. Returns
// that factor.
pub fn Vector.reduce(edit self) -> ignorable Integer {
  claim result.value() != 0
  claim every index: Size { result.value() * @value(index) == (old self).value(index) }

  divisor = @common_factor()
  if divisor.to_int() == 1 { return divisor }
  for _, edit entry in @entries { entry = divide_exactly(entry, divisor) }
  divisor
}

fn Vector.common_factor(self) -> Integer {
  claim result.value() != 0

  var factor = Nat.zero()
  for _, entry in @entries {
    factor = entry.magnitude.gcd(factor)
    if factor.to_u64() == 1 { break }
  }

  if factor.is_zero() { Integer.from_int(1) } else { factor.to_integer() }
}

// Returns the fraction's numerator and its denominator, which is positive.
pub fn lowest_terms(numerator: Integer, denominator: Integer) -> (Integer, Integer) {
  require not denominator.is_zero()
  claim result.1.value() != 0
  claim result.0.value() * denominator.value() == numerator.value() * result.1.value()

  common = numerator.magnitude.gcd(denominator.magnitude)
  divisor = Integer.from_sign_and_magnitude(denominator.negative, common)
  (divide_exactly(numerator, divisor), divide_exactly(denominator, divisor))
}

// `divisor` has to be a factor of `number`.
pub fn divide_exactly(number: Integer, divisor: Integer) -> Integer {
  claim result.value() * divisor.value() == number.value()

  division = number.div_rem_truncated(divisor) else panic("a common factor isn't 0")
  if not division.remainder.is_zero() { panic("a common factor leaves no remainder") }
  division.quotient
}

test "a fraction is put in lowest terms, with its sign on top" {
  (top, bottom) = lowest_terms(Integer.from_int(6), Integer.from_int(-4))
  expect "{top}/{bottom}" == "-3/2"
}

test "an entry that cancels is dropped, and the rest are reduced" {
  var vector = Vector.unit(0)
  vector.scale(Integer.from_int(6))
  vector.subtract_multiple(Integer.from_int(4), Vector.unit(1))
  vector.subtract_multiple(Integer.from_int(5), Vector.unit(2))
  vector.subtract_multiple(Integer.from_int(-5), Vector.unit(2))
  vector.reduce()
  expect vector.entries.map((index, entry) => "{index}: {entry}") == ["0: 3", "1: -2"]
}
