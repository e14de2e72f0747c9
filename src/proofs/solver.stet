part of solver

// Equations are linear: if c z = a x - b y at every unknown, then the same goes for their totals.
pub proof fn totals_combine(c: Int, z: Values, a: Int, x: Values, b: Int, y: Values) {
  require every unknown: Size { c * z.at(unknown) == a * x.at(unknown) - b * y.at(unknown) }
  claim every equation: Equation {
    c * equation.total(z) == a * equation.total(x) - b * equation.total(y)
  } by {
    sums_combine(equation.terms, c, z, a, x, b, y)
  }
}

proof fn sums_combine(terms: [Term], c: Int, z: Values, a: Int, x: Values, b: Int, y: Values) {
  require every unknown: Size { c * z.at(unknown) == a * x.at(unknown) - b * y.at(unknown) }
  claim c * terms.sum(term => term.coefficient.value() * z.at(term.unknown))
    == a * terms.sum(term => term.coefficient.value() * x.at(term.unknown))
      - b * terms.sum(term => term.coefficient.value() * y.at(term.unknown))
}

// Dropping the pivot's free unknown leaves enough of them, once the equation has been added.
proof fn stays_complete(
  basis: [Solution],
  equations: [Equation],
  count: Size,
  equation: Equation,
  position: Size,
) {
  require position < basis.size, equation.total_for(basis[position].vector) != 0
  require satisfies(basis[position].vector.values(), equations)
  require basis[position].vector.values().is_zero_from(count)
  require have_own_unknowns(basis), is_complete(basis, equations, count)
  claim every values: Values {
    if values.is_zero_from(count)
        and satisfies(values, equations)
        and equation.total(values) == 0
        and every i in 0..basis.size { i == position or values.at(basis[i].free_unknown) == 0 } {
      values.is_zero()
    }
  } by {
    // Take away as much of the pivot as clears its free unknown.
    spec pivot = basis[position].vector.values()
    spec free = basis[position].free_unknown
    spec rest = combination(pivot.at(free), values, values.at(free), pivot)
    totals_combine(1, rest, pivot.at(free), values, values.at(free), pivot)
    prove is_missed(rest, basis, equations, count)
    prove rest.is_zero()  // The basis was complete before.

    // But the pivot breaks the new equation, so none of it was taken away.
    totals_combine(1, rest, 0, values, 0, pivot)
    prove values.at(free) == 0  // So the values are the same as `rest`, up to a factor.
  }
}

// If c z = a x - b y, then z is a solution whenever x and y are.
pub proof fn Space.has_combination(self, c: Int, z: Values, a: Int, x: Values, b: Int, y: Values) {
  require c != 0, @has(x), @has(y)
  require every unknown: Size { c * z.at(unknown) == a * x.at(unknown) - b * y.at(unknown) }
  claim @has(z)

  totals_combine(c, z, a, x, b, y)
}

pub proof fn Space.has_mix(self, parts: [Values], weights: [Int]) {
  require weights.size == parts.size, every each in parts { @has(each) }
  claim @has(mix(parts, weights))

  if parts.size > 0 {
    last = parts.size - 1
    @has_mix(parts[..last], weights[..last])
    earlier = mix(parts[..last], weights[..last])
    @has_combination(1, mix(parts, weights), 1, earlier, -weights[last], parts[last])
  }
}

pub proof fn Space.is_spanned(self, values: Values) {
  claim @has(values) == is_mix_of(values, @parts())

  if @has(values) { recipe_makes(self, values, @basis.size) }

  prove every recipe: Recipe {
    if recipe.makes(values, @parts()) { @has(values) }
  } by {
    @has_mix(@parts(), recipe.weights)
    @has_combination(
      recipe.scale,
      values,
      1,
      mix(@parts(), recipe.weights),
      0,
      mix(@parts(), recipe.weights),
    )
  }
}

// Makes a solution from the first `count` of the basis, by clearing their free unknowns in turn.
spec fn recipe_for(space: Space, values: Values, count: Int) -> Recipe {
  require 0 <= count <= space.basis.size
  claim result.weights.size == count

  if count == 0 { return Recipe { scale: 1, weights: [] } }

  (last, free) = (space.parts()[count - 1], space.basis[count - 1].free_unknown)
  rest = recipe_for(space, combination(last.at(free), values, values.at(free), last), count - 1)
  Recipe {
    scale: rest.scale * last.at(free),
    weights: rest.weights + [rest.scale * values.at(free)],
  }
}

proof fn recipe_makes(space: Space, values: Values, count: Int) {
  decreases count
  require 0 <= count <= space.basis.size, space.has(values)
  require every i in count..space.basis.size { values.at(space.basis[i].free_unknown) == 0 }
  claim recipe_for(space, values, count).makes(values, space.parts()[..count])

  if count > 0 {
    (last, free) = (space.parts()[count - 1], space.basis[count - 1].free_unknown)
    rest = combination(last.at(free), values, values.at(free), last)
    space.has_combination(1, rest, last.at(free), values, values.at(free), last)
    recipe_makes(space, rest, count - 1)
    mixing.one_more_part(
      recipe_for(space, rest, count - 1),
      space.parts()[..count],
      last.at(free),
      values,
      values.at(free),
    )
  }
}

// An equation that holds for some parts holds for any mix of them.
pub proof fn Equation.holds_for_mix(self, values: Values, parts: [Values]) {
  require is_mix_of(values, parts), every each in parts { @total(each) == 0 }
  claim @total(values) == 0

  prove every recipe: Recipe {
    if recipe.makes(values, parts) { @total(values) == 0 }
  } by {
    total_of_mix(self, parts, recipe.weights)
    totals_combine(recipe.scale, values, 1, mix(parts, recipe.weights), 0, values)
  }
}

proof fn total_of_mix(equation: Equation, parts: [Values], weights: [Int]) {
  require weights.size == parts.size, every each in parts { equation.total(each) == 0 }
  claim equation.total(mix(parts, weights)) == 0

  if parts.size > 0 {
    last = parts.size - 1
    total_of_mix(equation, parts[..last], weights[..last])
    earlier = mix(parts[..last], weights[..last])
    totals_combine(1, mix(parts, weights), 1, earlier, -weights[last], parts[last])
  }
}

// The basis decides whether an equation follows from the space's.
pub proof fn Space.implies(self, equation: Equation) {
  require every solution in @basis { equation.total_for(solution.vector) == 0 }
  claim every values: Values {
    if @has(values) { equation.total(values) == 0 }
  } by {
    @is_spanned(values)
    equation.holds_for_mix(values, @parts())
  }
}

pub proof fn Space.sets_if_basis_does(self, unknown: Size) {
  claim (any values: Values { @has(values) and values.at(unknown) != 0 })
    == any i in 0..@basis.size { @basis[i].vector.value(unknown) != 0 }

  prove every values: Values {
    if @has(values) and every each in @parts() { each.at(unknown) == 0 } { values.at(unknown) == 0 }
  } by {
    @is_spanned(values)
    mixing.mix_is_zero_at(values, @parts(), unknown)
  }
}
