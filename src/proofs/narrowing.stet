part of narrowing

// `values` is a solution in whole numbers, and the code's entries are those divided by `scale`. No
// other row sets `free_unknown`.
spec data Row { values: Values, scale: Int, free_unknown: Size }

spec fn Row.at(self, unknown: Size) -> Int { @values.at(unknown) }

// A row that has been a pivot is 0, and no longer has an unknown of its own.
spec fn Row.is_live(self) -> Bool { @at(@free_unknown) != 0 }

spec fn Row.cleared(self, unknown: Size, pivot: Row) -> Row {
  Row {
    values: combination(pivot.at(unknown), @values, @at(unknown), pivot.values),
    scale: @scale * pivot.at(unknown),
    free_unknown: @free_unknown,
  }
}

spec fn rows_of(space: Space) -> [Row] {
  space.basis.map(solution => Row {
    values: solution.vector.values(),
    scale: 1,
    free_unknown: solution.free_unknown,
  })
}

spec fn narrowed(rows: [Row], unknown: Size, pivot: Size) -> [Row] {
  opaque

  require pivot < rows.size
  claim result.size == rows.size
  claim every i in 0..rows.size { result[i] == rows[i].cleared(unknown, rows[pivot]) }

  rows.map(row => row.cleared(unknown, rows[pivot]))
}

spec fn Step.after(self) -> [Row] { narrowed(@before, @unknown, @pivot) }

// The pivot is needed if any row that it's subtracted from is.
spec fn Step.fits(self, is_needed: [Bool]) -> Bool {
  is_needed.size == @before.size
    and (is_needed[@pivot] or every row, _ in @ratios { not is_needed[row] })
}

spec fn rows_after(first: [Row], steps: [Step], count: Int) -> [Row] {
  require 0 <= count <= steps.size

  if count == 0 { first } else { steps[count - 1].after() }
}

// Each step starts from the rows that the one before it left.
spec fn are_chained(first: [Row], steps: [Step], last: [Row]) -> Bool {
  last == rows_after(first, steps, steps.size)
    and every done, step in steps { step.before == rows_after(first, steps, done) }
}

spec fn stands_for(entry: Fraction?, top: Int, bottom: Int) -> Bool {
  if entry is some(known) { top != 0 and known.equals(top, bottom) } else { top == 0 }
}

spec fn has_entry(entry: Fraction?, row: Row, unknown: Size, is_needed: Bool) -> Bool {
  if is_needed { stands_for(entry, row.at(unknown), row.scale) } else { entry is none }
}

spec fn is_ratio(ratio: Fraction?, row: Row, pivot: Row, unknown: Size) -> Bool {
  if ratio is some(known) {
    known.equals(row.at(unknown) * pivot.scale, pivot.at(unknown) * row.scale)
  } else {
    row.at(unknown) == 0
  }
}

spec fn is_column(column: Column, rows: [Row], unknown: Size, is_needed: [Bool]) -> Bool {
  is_needed.size == rows.size
    and (every row, _ in column { row < rows.size })
    and every row in 0..rows.size {
      has_entry(column.get(row), rows[row], unknown, is_needed[row])
    }
}

// The live rows are a basis of the solutions that are left, in the same sense as a Space's is.
spec fn is_basis(rows: [Row], space: Space, zeroed: [Size]) -> Bool {
  (every row in rows { is_left(space, zeroed, row.values) and row.scale != 0 })
    and (every row in rows { row.is_live() or row.values.is_zero() })
    and (every i in 0..rows.size {
      every j in 0..rows.size {
        if i != j and rows[j].is_live() { rows[i].at(rows[j].free_unknown) == 0 }
      }
    })
    and every values: Values {
      if is_left(space, zeroed, values)
          and every row in rows { not row.is_live() or values.at(row.free_unknown) == 0 } {
        values.is_zero()
      }
    }
}

proof fn stays_basis(rows: [Row], space: Space, zeroed: [Size], unknown: Size, pivot: Size) {
  require is_basis(rows, space, zeroed), pivot < rows.size, rows[pivot].at(unknown) != 0
  claim is_basis(narrowed(rows, unknown, pivot), space, zeroed + [unknown])

  after = narrowed(rows, unknown, pivot)
  stays_complete(rows, space, zeroed, unknown, pivot)
  prove every i in 0..rows.size { is_left(space, zeroed + [unknown], after[i].values) } by {
    (lead, own) = (rows[pivot].at(unknown), rows[i].at(unknown))
    space.has_combination(1, after[i].values, lead, rows[i].values, own, rows[pivot].values)
  }

  prove every i in 0..rows.size { after[i].is_live() == (i != pivot and rows[i].is_live()) }
}

// Dropping the pivot's free unknown leaves enough of them, once `unknown` is 0 too.
proof fn stays_complete(rows: [Row], space: Space, zeroed: [Size], unknown: Size, position: Size) {
  require is_basis(rows, space, zeroed), position < rows.size, rows[position].at(unknown) != 0
  claim every values: Values {
    if is_left(space, zeroed, values) and values.at(unknown) == 0 and every i in 0..rows.size {
      i == position or not rows[i].is_live() or values.at(rows[i].free_unknown) == 0
    } {
      values.is_zero()
    }
  } by {
    // Take away as much of the pivot as clears its free unknown.
    spec pivot = rows[position].values
    spec free = rows[position].free_unknown
    spec rest = combination(pivot.at(free), values, values.at(free), pivot)
    space.has_combination(1, rest, pivot.at(free), values, values.at(free), pivot)
    prove is_left(space, zeroed, rest)
    prove rest.is_zero()         // The rows were complete before.
    prove rest.at(unknown) == 0  // But the pivot sets it, so none of the pivot was taken away.
  }
}

proof fn none_can_set(rows: [Row], space: Space, zeroed: [Size], unknown: Size) {
  require is_basis(rows, space, zeroed), every row in rows { row.at(unknown) == 0 }
  claim every values: Values {
    if is_left(space, zeroed, values) { values.at(unknown) == 0 }
  } by {
    clears_in_turn(rows, space, zeroed, unknown, values, rows.size)
  }
}

// Clearing the rows' free unknowns in turn brings a solution to 0, and only scales `unknown`.
proof fn clears_in_turn(
  rows: [Row],
  space: Space,
  zeroed: [Size],
  unknown: Size,
  values: Values,
  count: Int,
) {
  decreases count
  require is_basis(rows, space, zeroed), every row in rows { row.at(unknown) == 0 }
  require 0 <= count <= rows.size, is_left(space, zeroed, values)
  require every i in count..rows.size {
    not rows[i].is_live() or values.at(rows[i].free_unknown) == 0
  }

  claim values.at(unknown) == 0

  if count > 0 and not rows[count - 1].is_live() {
    clears_in_turn(rows, space, zeroed, unknown, values, count - 1)
  } else if count > 0 {
    (last, free) = (rows[count - 1].values, rows[count - 1].free_unknown)
    rest = combination(last.at(free), values, values.at(free), last)
    space.has_combination(1, rest, last.at(free), values, values.at(free), last)
    clears_in_turn(rows, space, zeroed, unknown, rest, count - 1)
  }
}

// Dividing a row's entry by the pivot's gives the row's ratio, as a/s over b/t is a t / (b s).
proof fn quotient_is_ratio(
  ratio: Fraction,
  own: Fraction,
  lead: Fraction,
  row: Row,
  pivot: Row,
  unknown: Size,
) {
  require has_entry(own, row, unknown, true), has_entry(lead, pivot, unknown, true)
  require row.scale != 0, pivot.scale != 0
  require ratio.top.value() * own.bottom.value() * lead.top.value()
    == own.top.value() * lead.bottom.value() * ratio.bottom.value()
  claim is_ratio(ratio, row, pivot, unknown)
}

// Clearing `unknown` leaves another's entry as it was, unless the pivot has some of that to give.
proof fn entry_stays(
  entry: Fraction?,
  row: Row,
  pivot: Row,
  unknown: Size,
  column_unknown: Size,
  is_needed: Bool,
) {
  require has_entry(entry, row, column_unknown, is_needed), pivot.at(unknown) != 0
  require not is_needed or row.at(unknown) == 0 or pivot.at(column_unknown) == 0
  claim has_entry(entry, row.cleared(unknown, pivot), column_unknown, is_needed)

  rescales(entry, row.at(column_unknown), row.scale, pivot.at(unknown))
}

// Subtracting the ratio times the pivot's entry gives the entry of the row once it's cleared.
proof fn rest_is_entry(
  rest: Fraction,
  had: Fraction,
  ratio: Fraction,
  lead: Fraction,
  row: Row,
  pivot: Row,
  unknown: Size,
  column_unknown: Size,
) {
  require had.equals(row.at(column_unknown), row.scale),
    lead.equals(pivot.at(column_unknown), pivot.scale)
  require is_ratio(ratio, row, pivot, unknown)
  require row.scale != 0, pivot.scale != 0, pivot.at(unknown) != 0
  require rest.top.value() * had.bottom.value() * ratio.bottom.value() * lead.bottom.value()
    == rest.bottom.value() * (
      had.top.value() * ratio.bottom.value() * lead.bottom.value()
        - ratio.top.value() * lead.top.value() * had.bottom.value()
    )
  claim has_entry(
    if rest.top.value() == 0 { none } else { rest },
    row.cleared(unknown, pivot),
    column_unknown,
    true,
  )

  (x, a, b, y) =
    (row.at(column_unknown), row.at(unknown), pivot.at(unknown), pivot.at(column_unknown))
  rest_equals(rest, had, ratio, lead, x, row.scale, a, b, y, pivot.scale)
}

// The algebra of one subtraction: x/s less a t / (b s) times y/t is (b x - a y) / (s b).
proof fn rest_equals(
  rest: Fraction,
  had: Fraction,
  ratio: Fraction,
  entry: Fraction,
  x: Int,
  s: Int,
  a: Int,
  b: Int,
  y: Int,
  t: Int,
) {
  require had.equals(x, s), ratio.equals(a * t, b * s), entry.equals(y, t), s != 0, b != 0, t != 0
  require rest.top.value() * had.bottom.value() * ratio.bottom.value() * entry.bottom.value()
    == rest.bottom.value() * (
      had.top.value() * ratio.bottom.value() * entry.bottom.value()
        - ratio.top.value() * entry.top.value() * had.bottom.value()
    )
  claim rest.equals(b * x - a * y, s * b) and (rest.top.value() == 0) == (b * x - a * y == 0)

  (top, bottom) =
    (ratio.top.value() * entry.top.value(), ratio.bottom.value() * entry.bottom.value())
  prove top * b * s == a * y * bottom
  prove had.bottom.value() * bottom
      * (rest.top.value() * s * b - (b * x - a * y) * rest.bottom.value())
    == 0
  cancels(
    had.bottom.value() * bottom,
    rest.top.value() * s * b - (b * x - a * y) * rest.bottom.value(),
  )
}

proof fn cancels(factor: Int, number: Int) {
  require factor != 0, factor * number == 0
  claim number == 0
}

proof fn rescales(entry: Fraction?, top: Int, bottom: Int, factor: Int) {
  require factor != 0
  claim stands_for(entry, factor * top, bottom * factor) == stands_for(entry, top, bottom)
}
