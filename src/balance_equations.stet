// Turns equations about the joints' velocities into equations about the forces at the joints. The
// search for redundant bars uses them with no loads, and the search for fixed forces with loads.
import ./mixing { unit }
import ./solver { Equation, Term }
import ./vector { Values }

// Transposes the equations. The new unknowns are a force for each one, such as a bar's or a
// support's. Each new equation says that those forces balance at one joint, along one axis.
pub fn of(unknown_count: Size, equations: [Equation]) -> List<Equation> {
  claim result.size == unknown_count
  claim every unknown in 0..unknown_count {
    every forces: Values {
      result[unknown].total(forces) == work(equations, equations.size, forces, unit(unknown))
    }
  }

  var balances = List.filled(unknown_count, Equation { terms: [] })
  for index, equation in equations {
    invariant every unknown in 0..unknown_count {
      every forces: Values {
        balances[unknown].total(forces) == work(equations, index, forces, unit(unknown))
      }
    }

    add_force(edit balances, index, equation)
  }

  balances
}

// Adds what the force with this index does at each of its equation's unknowns.
fn add_force(edit balances: [Equation], index: Size, equation: Equation) {
  claim every unknown in 0..balances.size {
    every forces: Values {
      balances[unknown].total(forces)
        == (old balances)[unknown].total(forces) + forces.at(index) * equation.total(unit(unknown))
    }
  }

  for at, term in equation.terms {
    invariant every unknown in 0..balances.size {
      every forces: Values {
        balances[unknown].total(forces)
          == (old balances)[unknown].total(forces)
            + forces.at(index) * equation.terms[..at].sum(
              done => done.coefficient.value() * unit(unknown).at(done.unknown)
            )
      }
    }

    balances[term.unknown].terms.push(Term { unknown: index, coefficient: term.coefficient })
  }
}

// The sum of the first `count` equations' totals, each times its force.
pub spec fn work(equations: [Equation], count: Int, forces: Values, velocities: Values) -> Int {
  require 0 <= count <= equations.size

  if count == 0 { return 0 }
  work(equations, count - 1, forces, velocities)
    + forces.at(count - 1) * equations[count - 1].total(velocities)
}
