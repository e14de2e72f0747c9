// Solves linear equations exactly.
//
// It starts with one free solution for each unknown, and takes the equations one at a time. If an
// equation rules out some of the solutions, one of those is used to correct the others, and is then
// dropped. So after each equation, what's left is a basis of all the solutions so far.
import big { Integer }
import ./vector { Vector, lowest_terms }

pub data Term { unknown: Size, coefficient: Integer }

// Says that its terms add up to 0.
pub data Equation { terms: List<Term> }

// Returns what the terms add up to, which is 0 if `vector` satisfies the equation.
fn Equation.residual(self, vector: Vector) -> Integer {
  var total = Integer.from_int(0)
  for term in @terms {
    if vector.entries.get(term.unknown) is some(entry) {
      total = total.add(term.coefficient.mul(entry))
    }
  }

  total
}

pub fn Equation.holds_for(self, vector: Vector) -> Bool { @residual(vector).is_zero() }

// A member of a basis. It isn't 0 at its free unknown, where all the other members are.
pub data Solution { free_unknown: Size, vector: Vector }

// Adds a multiple of `pivot` to a multiple of this solution, so that it satisfies the equation.
fn Solution.correct(edit self, equation: Equation, pivot: Vector, pivot_residual: Integer) {
  residual = equation.residual(@vector)
  if residual.is_zero() { return }

  (numerator, denominator) = lowest_terms(residual, pivot_residual)
  @vector.scale(denominator)
  @vector.subtract_multiple(numerator, pivot)
  @vector.reduce()
}

// All the solutions of some equations: they're the sums of multiples of the basis.
pub type Space { pub readonly basis: List<Solution> }

pub fn Space.unconstrained(unknown_count: Size) -> Space {
  Space {
    basis: List.filled_by(unknown_count, unknown => Solution {
      free_unknown: unknown,
      vector: Vector.unit(unknown),
    }),
  }
}

pub fn solve(unknown_count: Size, equations: [Equation]) -> Space {
  var space = Space.unconstrained(unknown_count)
  for equation in equations { _ = space.impose(equation) }
  space
}

// The number of independent solutions.
pub fn Space.dimension(self) -> Int { @basis.size }

// Keeps only the solutions that satisfy `equation`. Returns false if they all did already.
pub fn Space.impose(edit self, equation: Equation) -> Bool {
  position = find_pivot(@basis, equation) else return false
  pivot = @basis.swap_remove(position).vector
  pivot_residual = equation.residual(pivot)
  for edit solution in @basis { solution.correct(equation, pivot, pivot_residual) }
  true
}

// Finds a solution that breaks the equation. The one with the fewest entries is best, since its
// entries are about to spread to the others.
fn find_pivot(basis: [Solution], equation: Equation) -> Size? {
  var best: Size? = none
  for position, solution in basis {
    if best is some(other) and basis[other].vector.entries.size <= solution.vector.entries.size {
      continue
    }

    if not equation.holds_for(solution.vector) { best = position }
  }

  best
}
