// Tells the bars that a frame could lose from those that it can't.
//
// A *self-stress* is a set of forces in the bars and supports that balances at every joint, with no
// load. A bar's equation follows from the others just when some self-stress puts a force in it.
import ./solver { Equation, Term }

// For each equation, says whether it follows from all the others.
pub fn redundant_equations(unknown_count: Size, equations: [Equation]) -> List<Bool> {
  stresses = solver.solve(equations.size, balance_equations(unknown_count, equations))
  var is_redundant = List.filled(equations.size, false)
  for stress in stresses.basis {
    for index, force in stress.vector.entries {
      if not force.is_zero() { is_redundant[index] = true }
    }
  }

  is_redundant
}

// Transposes the equations. The new unknowns are a force for each bar or support, and each new
// equation says that those forces balance at one joint, along one axis.
fn balance_equations(unknown_count: Size, equations: [Equation]) -> List<Equation> {
  var balances = List.filled(unknown_count, Equation { terms: [] })
  for index, equation in equations {
    for term in equation.terms {
      balances[term.unknown].terms.push(Term { unknown: index, coefficient: term.coefficient })
    }
  }

  balances
}
