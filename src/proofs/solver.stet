part of solver

// Equations are linear: if c z = a x - b y at every unknown, then the same goes for their totals.
proof fn totals_combine(c: Int, z: Values, a: Int, x: Values, b: Int, y: Values) {
  require every unknown: Size { c * z.at(unknown) == a * x.at(unknown) - b * y.at(unknown) }
  claim every equation: Equation {
    c * equation.total(z) == a * equation.total(x) - b * equation.total(y)
  } by {
    sums_combine(equation.terms, c, z, a, x, b, y)
  }
}

proof fn sums_combine(terms: [Term], c: Int, z: Values, a: Int, x: Values, b: Int, y: Values) {
  require every unknown: Size { c * z.at(unknown) == a * x.at(unknown) - b * y.at(unknown) }
  claim c * terms.sum(term => term.coefficient.value() * z.at(term.unknown))
    == a * terms.sum(term => term.coefficient.value() * x.at(term.unknown))
      - b * terms.sum(term => term.coefficient.value() * y.at(term.unknown))
}
