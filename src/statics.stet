// Works out the forces that balance alone fixes, in a frame that carries its loads.
//
// The unknowns are each bar's tension per unit of its length, which keeps roots out of the
// equations, and then a scale for the loads, which is the others' common denominator. Any two
// balances differ by a self-stress, so a force is fixed just when no self-stress changes it.
import big { Integer }
import ./balancing
import ./force { Force }
import ./fraction { Fraction }
import ./frame { Frame, Support }
import ./motion
import ./redundancy
import ./solver { Equation, Space, Term }
import ./vector { Vector }

// A force is none if balance doesn't fix it. A bar's is positive in tension.
pub data Forces { bars: List<Force?>, supports: List<Reaction> }

// The force of a support on the frame.
pub data Reaction { joint: Size, x: Force?, y: Force? }

pub table Strain | label: Str {
  tension        | "tension"
  compression    | "compression"
  no_force       | "no force"
  indeterminate  | "indeterminate"
}

pub fn Strain.of(bar_force: Force?) -> Strain {
  sign = bar_force?.sign() else return :indeterminate
  if sign > 0 { :tension } else if sign < 0 { :compression } else { :no_force }
}

// Returns the bar with the largest of the known forces that count, and that force. On a tie it's
// the first.
pub fn Forces.largest(self, counts: fn(Force) -> Bool) -> (Size, Force)? {
  var best: (Size, Force)? = none
  for index, shown in @bars {
    force = shown else continue
    if counts(force) and (best is not some((_, largest)) or force.exceeds(largest)) {
      best = (index, force)
    }
  }

  best
}

pub fn forces(frame: Frame, joint_order: [Size]) -> Forces {
  needs = support_needs(frame)
  balances = Balances.of(frame, joint_order, needs)
  Forces { bars: bar_forces(frame, balances), supports: reactions(frame, balances, needs) }
}

// For each joint and axis, the terms add up to the force that a support would have to give there.
fn support_needs(frame: Frame) -> List<Equation> {
  equations = frame.bars.map(bar => motion.bar_equation(frame, bar)) + [motion.load_equation(frame)]
  redundancy.balance_equations(motion.unknown_count(frame), equations)
}

// Says that a joint needs no force but what its support can give.
fn joint_conditions(support: Support?, x_need: Equation, y_need: Equation) -> List<Equation> {
  match support {
    some(:pin) => []
    some(:roller(track)) => [
      Equation { terms: x_need.terms_times(track.x) + y_need.terms_times(track.y) },
    ]
    none => [x_need, y_need]
  }
}

// All the ways to balance the loads: one of them, and the self-stresses that can be added to it.
type Balances { example: Vector, stresses: Space }

fn Balances.of(frame: Frame, joint_order: [Size], needs: [Equation]) -> Balances {
  var conditions = List<Equation>()
  for joint in joint_order {
    support = frame.joints[joint].support
    conditions.append(joint_conditions(support, needs[2 * joint], needs[2 * joint + 1]))
  }

  (tensions, scale) = fraction.over_one_denominator(balancing.tensions(frame, joint_order))
  example = Vector.of(tensions + [scale])
  if not conditions.all(condition => condition.holds_for(example)) {
    panic("loads that drive no motion can be balanced")
  }

  // This leaves out the last unknown, and so the loads.
  Balances { example, stresses: solver.solve(frame.bars.size, conditions) }
}

// Returns what the terms of `amount` add up to, if that's the same in every balance.
fn Balances.fixed_value(self, amount: Equation) -> Fraction? {
  if not @stresses.basis.all(stress => amount.holds_for(stress.vector)) { return none }
  Fraction.of(amount.residual(@example), @example.at(@stresses.unknown_count))
}

fn bar_forces(frame: Frame, balances: Balances) -> List<Force?> {
  var found = List<Force?>()
  for index, bar in frame.bars {
    tension = Equation { terms: [Term { unknown: index, coefficient: Integer.from_int(1) }] }
    square = frame.step(bar.from, bar.to).squared_length()
    found.push(balances.fixed_value(tension).map(ratio => Force { ratio, square }))
  }

  found
}

fn reactions(frame: Frame, balances: Balances, needs: [Equation]) -> List<Reaction> {
  var found = List<Reaction>()
  for index, joint in frame.joints {
    if joint.support is none { continue }
    found.push(Reaction {
      joint: index,
      x: balances.fixed_value(needs[2 * index]).map(ratio => Force.of(ratio)),
      y: balances.fixed_value(needs[2 * index + 1]).map(ratio => Force.of(ratio)),
    })
  }

  found
}
