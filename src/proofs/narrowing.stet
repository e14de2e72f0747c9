part of narrowing

// The rows are a basis of the solutions that are left, in the same sense as a Space's is.
spec fn is_basis(rows: [Row], space: Space, zeroed: [Size]) -> Bool {
  (every row in rows { is_left(space, zeroed, row.whole.values) })
    and (every i in 0..rows.size {
      every j in 0..rows.size { (rows[i].at(rows[j].whole.free_unknown) != 0) == (i == j) }
    })
    and every values: Values {
      if is_left(space, zeroed, values)
          and every row in rows { values.at(row.whole.free_unknown) == 0 } {
        values.is_zero()
      }
    }
}

// Dropping the pivot's free unknown leaves enough of them, once `unknown` is 0 too.
proof fn stays_complete(rows: [Row], space: Space, zeroed: [Size], unknown: Size, position: Size) {
  require is_basis(rows, space, zeroed), position < rows.size, rows[position].at(unknown) != 0
  claim every values: Values {
    if is_left(space, zeroed, values) and values.at(unknown) == 0 and every i in 0..rows.size {
      i == position or values.at(rows[i].whole.free_unknown) == 0
    } {
      values.is_zero()
    }
  } by {
    // Take away as much of the pivot as clears its free unknown.
    spec pivot = rows[position].whole.values
    spec free = rows[position].whole.free_unknown
    spec rest = combination(pivot.at(free), values, values.at(free), pivot)
    space.has_combination(1, rest, pivot.at(free), values, values.at(free), pivot)
    prove is_left(space, zeroed, rest)
    prove rest.is_zero()         // The rows were complete before.
    prove rest.at(unknown) == 0  // But the pivot sets it, so none of the pivot was taken away.
  }
}

proof fn none_can_set(rows: [Row], space: Space, zeroed: [Size], unknown: Size) {
  require is_basis(rows, space, zeroed), every row in rows { row.at(unknown) == 0 }
  claim every values: Values {
    if is_left(space, zeroed, values) { values.at(unknown) == 0 }
  } by {
    clears_in_turn(rows, space, zeroed, unknown, values, rows.size)
  }
}

// Clearing the rows' free unknowns in turn brings a solution to 0, and only scales `unknown`.
proof fn clears_in_turn(
  rows: [Row],
  space: Space,
  zeroed: [Size],
  unknown: Size,
  values: Values,
  count: Int,
) {
  decreases count
  require is_basis(rows, space, zeroed), every row in rows { row.at(unknown) == 0 }
  require 0 <= count <= rows.size, is_left(space, zeroed, values)
  require every i in count..rows.size { values.at(rows[i].whole.free_unknown) == 0 }
  claim values.at(unknown) == 0

  if count > 0 {
    (last, free) = (rows[count - 1].whole.values, rows[count - 1].whole.free_unknown)
    rest = combination(last.at(free), values, values.at(free), last)
    space.has_combination(1, rest, last.at(free), values, values.at(free), last)
    clears_in_turn(rows, space, zeroed, unknown, rest, count - 1)
  }
}

// a/s over b/t is a t / (b s).
proof fn quotient_equals(
  ratio: Fraction,
  own: Fraction,
  lead: Fraction,
  a: Int,
  s: Int,
  b: Int,
  t: Int,
) {
  require own.equals(a, s), lead.equals(b, t), s != 0, b != 0, t != 0
  require ratio.top.value() * own.bottom.value() * lead.top.value()
    == own.top.value() * lead.bottom.value() * ratio.bottom.value()
  claim ratio.equals(a * t, b * s)
}

// x/s less a t / (b s) times y/t is (b x - a y) / (s b).
proof fn rest_equals(
  rest: Fraction,
  had: Fraction,
  ratio: Fraction,
  entry: Fraction,
  x: Int,
  s: Int,
  a: Int,
  b: Int,
  y: Int,
  t: Int,
) {
  require had.equals(x, s), ratio.equals(a * t, b * s), entry.equals(y, t), s != 0, b != 0, t != 0
  require rest.top.value() * had.bottom.value() * ratio.bottom.value() * entry.bottom.value()
    == rest.bottom.value() * (
      had.top.value() * ratio.bottom.value() * entry.bottom.value()
        - ratio.top.value() * entry.top.value() * had.bottom.value()
    )
  claim rest.equals(b * x - a * y, s * b) and (rest.top.value() == 0) == (b * x - a * y == 0)

  (top, bottom) =
    (ratio.top.value() * entry.top.value(), ratio.bottom.value() * entry.bottom.value())
  prove top * b * s == a * y * bottom
  prove had.bottom.value() * bottom
      * (rest.top.value() * s * b - (b * x - a * y) * rest.bottom.value())
    == 0
  cancels(
    had.bottom.value() * bottom,
    rest.top.value() * s * b - (b * x - a * y) * rest.bottom.value(),
  )
}

proof fn cancels(factor: Int, number: Int) {
  require factor != 0, factor * number == 0
  claim number == 0
}

proof fn rescales(entry: Fraction?, top: Int, bottom: Int, factor: Int) {
  require factor != 0
  claim stands_for(entry, factor * top, bottom * factor) == stands_for(entry, top, bottom)
}
