// Solves linear equations exactly.
//
// It starts with one free solution for each unknown, and takes the equations one at a time. If an
// equation rules out some of the solutions, one of those is used to correct the others, and is then
// dropped. So after each equation, what's left is a basis of all the solutions so far.
import big { Integer }
import ./mixing { Recipe, combination, is_mix_of, mix, mixed }
import ./vector { Values, Vector, lowest_terms }

part proofs/solver

pub data Term { unknown: Size, coefficient: Integer }

// Says that its terms add up to 0.
pub data Equation { terms: List<Term> }

// What the terms add up to, if each unknown has the given value.
pub spec fn Equation.total(self, values: Values) -> Int {
  @terms.sum(term => term.coefficient.value() * values.at(term.unknown))
}

pub spec fn Equation.total_for(self, vector: Vector) -> Int { @total(vector.values()) }

pub spec fn satisfies(values: Values, equations: [Equation]) -> Bool {
  every equation in equations { equation.total(values) == 0 }
}

// Returns what the terms add up to, which is 0 if `vector` satisfies the equation.
pub fn Equation.residual(self, vector: Vector) -> Integer {
  claim result.value() == @total_for(vector)

  var total = Integer.from_int(0)
  for at, term in @terms {
    invariant total.value()
      == @terms[..at].sum(done => done.coefficient.value() * vector.values().at(done.unknown))

    if vector.entries.get(term.unknown) is some(entry) {
      total = total.add(term.coefficient.mul(entry))
    }
  }

  total
}

pub fn Equation.holds_for(self, vector: Vector) -> Bool {
  claim result == (@total_for(vector) == 0)

  @residual(vector).is_zero()
}

pub fn Equation.terms_times(self, factor: Integer) -> List<Term> {
  claim every values: Values {
    Equation { terms: result }.total(values) == factor.value() * @total(values)
  }

  var terms = List<Term>()
  for at, term in @terms {
    invariant every values: Values {
      Equation { terms }.total(values)
        == factor.value()
          * @terms[..at].sum(done => done.coefficient.value() * values.at(done.unknown))
    }

    terms.push(Term { unknown: term.unknown, coefficient: term.coefficient.mul(factor) })
  }

  terms
}

// A member of a basis. It isn't 0 at its free unknown, where all the other members are.
pub data Solution { free_unknown: Size, vector: Vector }

// Adds a multiple of `pivot` to a multiple of this solution, so that it satisfies the equation.
fn Solution.correct(edit self, equation: Equation, pivot: Vector, pivot_residual: Integer) {
  proved require pivot_residual.value() == equation.total_for(pivot), pivot_residual.value() != 0
  claim @free_unknown == old @free_unknown
  claim equation.total_for(@vector) == 0
  claim every other: Equation {
    if other.total_for(old @vector) == 0 and other.total_for(pivot) == 0 {
      other.total_for(@vector) == 0
    }
  }

  claim every unknown: Size {
    if pivot.value(unknown) == 0 {
      (@vector.value(unknown) == 0) == ((old @vector).value(unknown) == 0)
    }
  }

  residual = equation.residual(@vector)
  if residual.is_zero() { return }

  spec before = @vector
  (numerator, denominator) = lowest_terms(residual, pivot_residual)
  @vector.scale(denominator)
  @vector.subtract_multiple(numerator, pivot)
  divisor = @vector.reduce()
  proof totals_combine(
    divisor.value(),
    @vector.values(),
    denominator.value(),
    before.values(),
    numerator.value(),
    pivot.values(),
  )
}

// All the solutions of some equations: they're the sums of multiples of the basis.
pub type Space {
  pub readonly unknown_count: Size,
  pub readonly basis: List<Solution>,
  pub readonly equations: ProofOnly<List<Equation>>,
}
  claim every solution in @basis { satisfies(solution.vector.values(), @equations) }
  claim every solution in @basis { solution.vector.values().is_zero_from(@unknown_count) }
  claim have_own_unknowns(@basis)
  claim is_complete(@basis, @equations, @unknown_count)

// The only solution that's 0 at all the free unknowns is 0 throughout. Any solution can be brought
// to that by subtracting multiples of the basis, so the basis misses none.
pub spec fn is_complete(basis: [Solution], equations: [Equation], unknown_count: Size) -> Bool {
  every values: Values {
    if is_missed(values, basis, equations, unknown_count) { values.is_zero() }
  }
}

spec fn is_missed(
  values: Values,
  basis: [Solution],
  equations: [Equation],
  unknown_count: Size,
) -> Bool {
  values.is_zero_from(unknown_count)
    and satisfies(values, equations)
    and every solution in basis { values.at(solution.free_unknown) == 0 }
}

// Each has an unknown that it alone sets, so none is a sum of multiples of the others.
pub spec fn have_own_unknowns(basis: [Solution]) -> Bool {
  every i in 0..basis.size {
    every j in 0..basis.size {
      (basis[i].vector.value(basis[j].free_unknown) != 0) == (i == j)
    }
  }
}

pub fn Space.unconstrained(unknown_count: Size) -> Space {
  claim result.equations == [] and result.unknown_count == unknown_count

  Space {
    unknown_count,
    equations: proof_only([]),
    basis: List.filled_by(unknown_count, unknown => Solution {
      free_unknown: unknown,
      vector: Vector.unit(unknown),
    }),
  }
}

pub fn solve(unknown_count: Size, equations: [Equation]) -> Space {
  claim result.equations == equations and result.unknown_count == unknown_count

  var space = Space.unconstrained(unknown_count)
  for equation in equations { _ = space.impose(equation) }

  space
}

pub spec fn Space.is_within(self, other: Space) -> Bool {
  every values: Values {
    if satisfies(values, @equations) { satisfies(values, other.equations) }
  }
}

pub spec fn Space.has(self, values: Values) -> Bool {
  values.is_zero_from(@unknown_count) and satisfies(values, @equations)
}

pub spec fn Space.parts(self) -> [Values] {
  opaque

  claim result.size == @basis.size
  claim every i in 0..result.size { result[i] == @basis[i].vector.values() }

  @basis.map(solution => solution.vector.values())
}

// The solutions are just the mixes of the basis.
pub proof fn Space.spans(self) {
  claim every values: Values { @has(values) == is_mix_of(values, @parts()) } by {
    @is_spanned(values)
  }
}

// The number of independent solutions.
pub fn Space.dimension(self) -> Int { @basis.size }

// Returns a solution that doesn't satisfy `equation`, or none if they all do.
pub fn Space.counterexample(self, equation: Equation) -> Vector? {
  @basis[try find_pivot(@basis, equation)].vector
}

// Keeps only the solutions that satisfy `equation`. Returns false if they all did already.
pub fn Space.impose(edit self, equation: Equation) -> Bool {
  claim @equations == old @equations + [equation] and @unknown_count == old @unknown_count
  claim @dimension() == (old self).dimension() - if result { 1 } else { 0 }
  claim result == any solution in old @basis { equation.total_for(solution.vector) != 0 }
  claim result == any values: Values { (old self).has(values) and equation.total(values) != 0 }
  claim every values: Values {
    @has(values) == ((old self).has(values) and equation.total(values) == 0)
  }

  position = find_pivot(@basis, equation) else {
    proof @implies(equation)
    @equations = proof_only(@equations + [equation])
    return false
  }

  @equations = proof_only(@equations + [equation])
  proof stays_complete(@basis, old @equations, @unknown_count, equation, position)
  pivot = @basis.swap_remove(position).vector
  pivot_residual = equation.residual(pivot)
  for edit solution in @basis { solution.correct(equation, pivot, pivot_residual) }
  true
}

// Finds a solution that breaks the equation. The one with the fewest entries is best, since its
// entries are about to spread to the others.
fn find_pivot(basis: [Solution], equation: Equation) -> Size? {
  claim match result {
    some(position) => position < basis.size and equation.total_for(basis[position].vector) != 0
    none => every solution in basis { equation.total_for(solution.vector) == 0 }
  }

  var best: Size? = none
  for position, solution in basis {
    if best is some(other) and basis[other].vector.entries.size <= solution.vector.entries.size {
      continue
    }

    if not equation.holds_for(solution.vector) { best = position }
  }

  best
}
