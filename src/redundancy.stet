// Tells the bars that a frame could lose from those that it can't.
//
// A *self-stress* is a set of forces in the bars and supports that balances at every joint, with no
// load. A bar's equation follows from the others just when some self-stress puts a force in it.
import ./frame { Frame }
import ./motion
import ./solver { Equation, Term }

// For each bar, says whether its equation follows from those of the other bars and the supports.
pub fn redundant_bars(frame: Frame, joint_order: [Size]) -> List<Bool> {
  equations =
    frame.bars.map(bar => motion.bar_equation(frame, bar)) + motion.support_equations(frame)
  balances = balance_equations(motion.unknown_count(frame), equations)
  stresses = solver.solve(equations.size, joint_order.flat_map(joint => [
    balances[2 * joint],
    balances[2 * joint + 1],
  ]))

  var is_redundant = List.filled(frame.bars.size, false)
  for stress in stresses.basis {
    for index, force in stress.vector.entries {
      if index < frame.bars.size and not force.is_zero() { is_redundant[index] = true }
    }
  }

  is_redundant
}

// Transposes the equations. The new unknowns are a force for each bar or support, and each new
// equation says that those forces balance at one joint, along one axis.
fn balance_equations(unknown_count: Size, equations: [Equation]) -> List<Equation> {
  var balances = List.filled(unknown_count, Equation { terms: [] })
  for index, equation in equations {
    for term in equation.terms {
      balances[term.unknown].terms.push(Term { unknown: index, coefficient: term.coefficient })
    }
  }

  balances
}
