// Finds one set of bar forces that balances a frame's loads, if they drive no motion. There may be
// others, and fixed_forces.stet works out what they all have in common.
//
// It adds the bars one at a time, and keeps for each a motion that it was the first to stop. That
// motion stretches no earlier bar, and the forces do no work in it overall. So once the later bars'
// forces are known, it gives this one's. A bar that stops no motion is left with no force.
//
// The solver could find the forces directly, with the loads as one more unknown. But it would
// rewrite them all at every joint, over a common denominator, which takes minutes on a long truss.
import big { Integer }
import ./fraction { Fraction }
import ./frame { Frame }
import ./motion
import ./ordering
import ./solver { Equation }
import ./vector { Vector }

data Stop { bar: Size, motion: Vector }

// Returns each bar's tension per unit of its length.
pub fn tensions(frame: Frame, joint_order: [Size]) -> List<Fraction> {
  var found = List.filled(frame.bars.size, Fraction.zero())

  // What's still needed to balance each joint, along each axis.
  var needed = List.filled(motion.unknown_count(frame), Fraction.zero())
  add_force(edit needed, motion.load_equation(frame), Fraction.whole(Integer.from_int(1)))
  for stop in reverse stops(frame, joint_order) {
    var work = Fraction.zero()
    for unknown, speed in stop.motion.entries { work = work.plus(needed[unknown].times(speed)) }

    equation = motion.bar_equation(frame, frame.bars[stop.bar])
    found[stop.bar] = work.over(equation.residual(stop.motion).neg())
    add_force(edit needed, equation, found[stop.bar])
  }

  found
}

fn stops(frame: Frame, joint_order: [Size]) -> List<Stop> {
  var allowed = solver.solve(motion.unknown_count(frame), motion.support_equations(frame))
  var found = List<Stop>()
  for bar in ordering.bar_order(frame, joint_order) {
    equation = motion.bar_equation(frame, frame.bars[bar])
    found.push(Stop { bar, motion: allowed.counterexample(equation) else continue })
    _ = allowed.impose(equation)
  }

  found
}

fn add_force(edit needed: [Fraction], equation: Equation, size: Fraction) {
  for term in equation.terms {
    needed[term.unknown] = needed[term.unknown].plus(size.times(term.coefficient))
  }
}
