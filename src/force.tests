import system

fn force_of(top: Str, bottom: Str, square: Str = "1") -> Force {
  Force { ratio: Fraction.of(whole(top), whole(bottom)), square: whole(square) }
}

fn whole(digits: Str) -> Integer {
  Integer.parse_decimal(digits, system.no_limit) else panic("not a number: {digits}")
}

test "a half is rounded away from zero, and a hair less isn't" {
  expect force_of("1", "2000").signed_text() == "0.001"
  expect force_of("5", "-2000").signed_text() == "-0.003"
  expect force_of("-19999", "2000").signed_text() == "-10.000"

  // These are the roots of 10^80 and of one less, over 2,000 times 10^40.
  bottom = "2000{"0".repeat(40)}"
  expect force_of("1", bottom, "1{"0".repeat(80)}").signed_text() == "0.001"
  expect force_of("1", bottom, "9".repeat(80)).signed_text() == "0.000"
}

test "only exactly zero is 0" {
  expect force_of("0", "-7", "2").signed_text() == "0"
  expect force_of("1", "2001").signed_text() == "0.000"
  expect force_of("-1", "1{"0".repeat(400)}").signed_text() == "-0.000"
}

test "every digit of a large force is right" {
  expect force_of("1{"0".repeat(30)}", "1", "2").size_text()
    == "1414213562373095048801688724209.698"
  expect force_of("-2{"0".repeat(400)}", "3").size_text() == "{"6".repeat(400)}.667"
}

test "a force is within half a thousandth of what's shown" (top: Int, bottom: u32, square: u64) {
  force = force_of("{top}", "{Int(bottom) + 1}", "{i128(square) + 1}")
  (before, some(after)) = force.size_text().cut('.') else panic("there's no point")
  expect after.size == 3 and before == whole(before).decimal()

  // All three are squared, and are in half thousandths times the denominator.
  halves = whole("{before}{after}").mul_int(2)
  exact = Integer.from_int(top).mul_int(2000).pow(2).mul(force.square)
  low = halves.sub_int(1).mul_int(Int(bottom) + 1).pow(2)
  high = halves.add_int(1).mul_int(Int(bottom) + 1).pow(2)
  expect (halves.is_zero() or low.compare(exact) <= 0) and exact.compare(high) < 0
}

test "forces are compared exactly, by their sizes" {
  (root_eight, twice_root_two) = (force_of("1", "1", "8"), force_of("-2", "1", "2"))
  expect not root_eight.exceeds(twice_root_two) and not twice_root_two.exceeds(root_eight)

  barely_more = force_of("-1", "1{"0".repeat(30)}", "8{"0".repeat(59)}1")
  expect barely_more.exceeds(root_eight) and not root_eight.exceeds(barely_more)
}
