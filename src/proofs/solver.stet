part of solver

// Equations are linear: if c z = a x - b y at every unknown, then the same goes for their totals.
proof fn totals_combine(c: Int, z: Values, a: Int, x: Values, b: Int, y: Values) {
  require every unknown: Size { c * z.at(unknown) == a * x.at(unknown) - b * y.at(unknown) }
  claim every equation: Equation {
    c * equation.total(z) == a * equation.total(x) - b * equation.total(y)
  } by {
    sums_combine(equation.terms, c, z, a, x, b, y)
  }
}

proof fn sums_combine(terms: [Term], c: Int, z: Values, a: Int, x: Values, b: Int, y: Values) {
  require every unknown: Size { c * z.at(unknown) == a * x.at(unknown) - b * y.at(unknown) }
  claim c * terms.sum(term => term.coefficient.value() * z.at(term.unknown))
    == a * terms.sum(term => term.coefficient.value() * x.at(term.unknown))
      - b * terms.sum(term => term.coefficient.value() * y.at(term.unknown))
}

// Dropping the pivot's free unknown leaves enough of them, once the equation has been added.
proof fn stays_complete(
  basis: [Solution],
  equations: [Equation],
  count: Size,
  equation: Equation,
  position: Size,
) {
  require position < basis.size, equation.total_for(basis[position].vector) != 0
  require satisfies(basis[position].vector.values(), equations)
  require basis[position].vector.values().is_zero_from(count)
  require are_independent(basis), is_complete(basis, equations, count)
  claim every values: Values {
    if values.is_zero_from(count)
        and satisfies(values, equations)
        and equation.total(values) == 0
        and every i in 0..basis.size { i == position or values.at(basis[i].free_unknown) == 0 } {
      values.is_zero()
    }
  } by {
    // Take away as much of the pivot as clears its free unknown.
    spec pivot = basis[position].vector.values()
    spec free = basis[position].free_unknown
    spec rest = combination(pivot.at(free), values, values.at(free), pivot)
    totals_combine(1, rest, pivot.at(free), values, values.at(free), pivot)
    prove is_missed(rest, basis, equations, count)
    prove rest.is_zero()  // The basis was complete before.

    // But the pivot breaks the new equation, so none of it was taken away.
    totals_combine(1, rest, 0, values, 0, pivot)
    prove values.at(free) == 0  // So the values are the same as `rest`, up to a factor.
  }
}

spec fn combination(a: Int, x: Values, b: Int, y: Values) -> Values {
  claim every unknown: Size { result.at(unknown) == a * x.at(unknown) - b * y.at(unknown) }

  size = max(x.numbers.size, y.numbers.size)
  Values { numbers: range_list(0, size).map(index => a * x.at(index) - b * y.at(index)) }
}
