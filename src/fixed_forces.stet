// Works out the forces that balance alone fixes, in a frame that carries its loads.
//
// The unknowns are each bar's tension per unit of its length, which keeps roots out of the
// equations, and then a scale for the loads, which is the others' common denominator. Any two
// balances differ by a self-stress, so a force is fixed just when no self-stress changes it.
import big { Integer }
import ./balance_equations
import ./balance_spec { Amount, can_balance, can_give, is_balance, is_held, needed }
import ./force { Force }
import ./fraction { Fraction }
import ./frame { Frame, Support }
import ./mixing { combination, unit }
import ./motion
import ./one_balance
import ./solver { Equation, Space, Term, satisfies, totals_combine }
import ./vector { Values, Vector }

part proofs/fixed_forces

// A force is none if balance doesn't fix it. A bar's is positive in tension.
pub data Forces { bars: List<Force?>, supports: List<Reaction> }

// The force of a support on the frame.
pub data Reaction { joint: Size, x: Force?, y: Force? }

pub table Strain | label: Str {
  tension        | "tension"
  compression    | "compression"
  no_force       | "no force"
  indeterminate  | "indeterminate"
}

pub fn Strain.of(bar_force: Force?) -> Strain {
  sign = bar_force?.sign() else return :indeterminate
  if sign > 0 { :tension } else if sign < 0 { :compression } else { :no_force }
}

// Returns the bar with the largest of the known forces that count, and that force. On a tie it's
// the first.
pub fn Forces.largest(self, counts: fn(Force) -> Bool) -> (Size, Force)? {
  var best: (Size, Force)? = none
  for index, shown in @bars {
    force = shown else continue
    if counts(force) and (best is not some((_, largest)) or force.exceeds(largest)) {
      best = (index, force)
    }
  }

  best
}

// Each force that's given is the same in every balance, and each that isn't differs between two.
pub spec fn Forces.are_right(self, frame: Frame) -> Bool {
  @bars.size == frame.bars.size
    and (every index, force in @bars { is_bar_force(frame, index, force) })
    and (every reaction in @supports { reaction.is_right(frame) })
    and every joint in 0..frame.joints.size {
      (frame.joints[joint].support is not none)
        == any reaction in @supports { reaction.joint == joint }
    }
}

spec fn is_bar_force(frame: Frame, index: Int, force: Force?) -> Bool {
  0 <= index < frame.bars.size and tells(frame, :in_bar(index), frame.squared_length(index), force)
}

spec fn Reaction.is_right(self, frame: Frame) -> Bool {
  tells(frame, :in_support(2 * @joint), 1, @x) and tells(frame, :in_support(2 * @joint + 1), 1, @y)
}

// `force` is the amount times the root of `square` in every balance, or is none if that varies.
spec fn tells(frame: Frame, amount: Amount, square: Int, force: Force?) -> Bool {
  opaque

  known = force else return amount.varies(frame)
  known.square.value() == square
    and amount.is_always(frame, known.ratio.top.value(), known.ratio.bottom.value())
}

// Returns the force in each bar and support. The loads mustn't drive any motion.
pub fn forces(frame: Frame, joint_order: [Size]) -> Forces {
  proved require every joint in 0..frame.joints.size { joint_order.has(joint) }
  claim can_balance(frame) and result.are_right(frame)

  needs = support_needs(frame)
  balances = Balances.of(frame, joint_order, needs)
  Forces { bars: bar_forces(frame, balances), supports: reactions(frame, balances, needs) }
}

// For each joint and axis, the terms add up to the force that a support would have to give there.
spec fn are_needs(frame: Frame, needs: [Equation]) -> Bool {
  needs.size == 2 * frame.joints.size and every unknown in 0..needs.size {
    every values: Values {
      needs[unknown].total(values) == needed(frame, values, unknown)
    }
  }
}

fn support_needs(frame: Frame) -> List<Equation> {
  claim are_needs(frame, result)

  equations = frame.bars.map(bar => motion.bar_equation(frame, bar)) + [motion.load_equation(frame)]
  prove every unknown in 0..2 * frame.joints.size {
    every values: Values {
      balance_equations.work(equations, equations.size, values, unit(unknown))
        == needed(frame, values, unknown)
    }
  } by {
    balance_spec.pulls_are_work(frame, equations, frame.bars.size, values, unknown)
    balance_spec.load_is_work(frame, frame.joints.size, unknown)
  }

  balance_equations.of(motion.unknown_count(frame), equations)
}

// Says that a joint needs no force but what its support can give.
fn joint_conditions(support: Support?, x_need: Equation, y_need: Equation) -> List<Equation> {
  claim every values: Values {
    satisfies(values, result) == can_give(support, x_need.total(values), y_need.total(values))
  }

  match support {
    some(:pin) => []
    some(:roller(track)) => [
      Equation { terms: x_need.terms_times(track.x) + y_need.terms_times(track.y) },
    ]
    none => [x_need, y_need]
  }
}

// All the ways to balance the loads: one of them, and the self-stresses that can be added to it.
type Balances { example: Vector, stresses: Space }
  claim solves(@stresses, @example.values())

spec fn solves(stresses: Space, values: Values) -> Bool {
  values.is_zero_from(stresses.unknown_count + 1)
    and values.at(stresses.unknown_count) != 0
    and satisfies(values, stresses.equations)
}

spec fn Balances.are_of(self, frame: Frame) -> Bool {
  @stresses.unknown_count == frame.bars.size
    and every values: Values { solves(@stresses, values) == is_balance(frame, values) }
}

fn Balances.of(frame: Frame, joint_order: [Size], needs: [Equation]) -> Balances {
  proved require every joint in 0..frame.joints.size { joint_order.has(joint) }
  proved require are_needs(frame, needs)
  claim result.are_of(frame)

  var conditions = List<Equation>()
  for turn, joint in joint_order {
    invariant every done in joint_order[..turn] { done < frame.joints.size }
    invariant every values: Values {
      satisfies(values, conditions)
        == every done in joint_order[..turn] { is_held(frame, values, done) }
    }

    support = frame.joints[joint].support
    conditions.append(joint_conditions(support, needs[2 * joint], needs[2 * joint + 1]))
  }

  (tensions, scale) = fraction.over_one_denominator(one_balance.tensions(frame, joint_order))
  example = Vector.of(tensions + [scale])
  if not conditions.all(condition => condition.holds_for(example)) {
    panic("loads that drive no motion can be balanced")
  }

  // Leaving out the last unknown, which scales the loads, gives the self-stresses.
  Balances { example, stresses: solver.solve(frame.bars.size, conditions) }
}

// The terms of `amount` add up to the same in both, once they're divided by the scale.
spec fn agree(stresses: Space, amount: Equation, one: Values, other: Values) -> Bool {
  amount.total(one) * other.at(stresses.unknown_count)
    == amount.total(other) * one.at(stresses.unknown_count)
}

// What `fixed_force` has to return.
spec fn Balances.give(self, amount: Equation, square: Int, force: Force?) -> Bool {
  example = @example.values()
  is_fixed = every values: Values {
    if solves(@stresses, values) { agree(@stresses, amount, example, values) }
  }

  known = force else return not is_fixed
  is_fixed
    and known.square.value() == square
    and known.ratio.top.value() * example.at(@stresses.unknown_count)
      == amount.total(example) * known.ratio.bottom.value()
}

// Returns the total of `amount` times the root of `square`, if that's the same in every balance.
fn Balances.fixed_force(self, amount: Equation, square: Integer) -> Force? {
  claim @give(amount, square.value(), result)

  if @stresses.basis.find_where(stress => not amount.holds_for(stress.vector)) is some(at) {
    proof stress_changes(@stresses, @example.values(), amount, @stresses.basis[at].vector.values())
    return none
  }

  proof no_stress_changes(@stresses, @example.values(), amount)
  Force {
    ratio: Fraction.of(amount.residual(@example), @example.at(@stresses.unknown_count)),
    square,
  }
}

fn bar_forces(frame: Frame, balances: Balances) -> List<Force?> {
  proved require balances.are_of(frame)
  claim result.size == frame.bars.size
    and every index, force in result { is_bar_force(frame, index, force) }

  var found = List<Force?>()
  for index, bar in frame.bars {
    invariant found.size == index
      and every done, force in found { is_bar_force(frame, done, force) }

    tension = Equation { terms: [Term { unknown: index, coefficient: Integer.from_int(1) }] }
    square = frame.step(bar.from, bar.to).squared_length()
    force = balances.fixed_force(tension, square)
    proof balances.tell(frame, :in_bar(index), tension, square.value(), force)
    found.push(force)
  }

  found
}

fn reactions(frame: Frame, balances: Balances, needs: [Equation]) -> List<Reaction> {
  proved require balances.are_of(frame), are_needs(frame, needs)
  claim every reaction in result { reaction.is_right(frame) }
  claim every joint in 0..frame.joints.size {
    (frame.joints[joint].support is not none) == any reaction in result { reaction.joint == joint }
  }

  var found = List<Reaction>()
  for index, joint in frame.joints {
    if joint.support is none { continue }
    x = balances.fixed_force(needs[2 * index], Integer.from_int(1))
    y = balances.fixed_force(needs[2 * index + 1], Integer.from_int(1))
    proof balances.tell(frame, :in_support(2 * index), needs[2 * index], 1, x)
    proof balances.tell(frame, :in_support(2 * index + 1), needs[2 * index + 1], 1, y)
    found.push(Reaction { joint: index, x, y })
  }

  found
}
