// Tells the bars that a frame could lose from those that it can't.
//
// A *self-stress* is a set of forces in the bars and supports that balances at every joint, with no
// load. A bar's equation follows from the others just when some self-stress puts a force in it.
import ./balance_equations { work }
import ./frame { Frame }
import ./mixing { combination, unit }
import ./motion { is_motion, respects_supports, stretch }
import ./narrowing { can_set, is_left }
import ./solver { Equation, Space, Term, satisfies, totals_combine }
import ./vector { Values }

part proofs/redundancy

// Losing this bar would loosen the frame.
pub spec fn is_critical(frame: Frame, lost: Size) -> Bool { is_critical_without(frame, [], lost) }

// Once the bars in `gone` have been taken out, losing this one too would give the frame a new
// motion: one that stretches it, and no other bar that's left.
pub spec fn is_critical_without(frame: Frame, gone: [Size], lost: Size) -> Bool {
  lost < frame.bars.size and any velocities: Values {
    velocities.is_zero_from(2 * frame.joints.size)
      and respects_supports(frame, velocities)
      and every index, bar in frame.bars {
        gone.has(index) or (stretch(frame, bar, velocities) != 0) == (index == lost)
      }
  }
}

// Taking out all these bars at once gives the frame no new motion.
pub spec fn can_lose(frame: Frame, bars: [Size]) -> Bool {
  every velocities: Values {
    if velocities.is_zero_from(2 * frame.joints.size)
        and respects_supports(frame, velocities)
        and every index, bar in frame.bars {
          bars.has(index) or stretch(frame, bar, velocities) == 0
        } {
      is_motion(frame, velocities)
    }
  }
}

// All of a frame's self-stresses. The unknowns are a force for each of `equations`: first the
// bars', and then the supports'.
pub type Stresses { pub readonly space: Space, equations: ProofOnly<List<Equation>> }

pub spec fn Stresses.are_of(self, frame: Frame) -> Bool {
  are_equations_of(frame, @equations, []) and every forces: Values {
    @space.has(forces) == is_stress(@equations, 2 * frame.joints.size, forces)
  }
}

// Whichever bars are taken out, another is still redundant just when some self-stress puts a force
// in it and none in them.
pub proof fn Stresses.tell(self, frame: Frame, gone: [Size], lost: Size) {
  require @are_of(frame), lost < frame.bars.size
  require every bar in gone { bar < frame.bars.size and bar != lost }
  claim can_set(@space, gone, lost) == not is_critical_without(frame, gone, lost)

  critical_if_unstressed(frame, blanked(@equations, gone), gone, lost)
  stressed_without(@equations, 2 * frame.joints.size, @space, gone, lost)
}

// For each bar, says whether its equation follows from those of the other bars and the supports.
pub fn redundant_bars(frame: Frame, stresses: Stresses) -> List<Bool> {
  proved require stresses.are_of(frame)
  claim result.size == frame.bars.size
  claim every index in 0..frame.bars.size { result[index] == not is_critical(frame, index) }

  prove every index in 0..frame.bars.size {
    can_set(stresses.space, [], index) == not is_critical(frame, index)
  } by {
    stresses.tell(frame, [], index)
  }

  ever_set(stresses.space, frame.bars.size)
}

pub fn Stresses.of(frame: Frame, joint_order: [Size]) -> Stresses {
  proved require every joint in 0..frame.joints.size { joint_order.has(joint) }
  claim result.are_of(frame)

  equations =
    frame.bars.map(bar => motion.bar_equation(frame, bar)) + motion.support_equations(frame)
  Stresses { space: self_stresses(frame, equations, joint_order), equations: proof_only(equations) }
}

fn self_stresses(frame: Frame, equations: [Equation], joint_order: [Size]) -> Space {
  proved require every joint in 0..frame.joints.size { joint_order.has(joint) }
  claim every forces: Values {
    result.has(forces) == is_stress(equations, 2 * frame.joints.size, forces)
  }

  balances = balance_equations.of(motion.unknown_count(frame), equations)
  var stresses = Space.unconstrained(equations.size)
  for turn, joint in joint_order {
    invariant every done in joint_order[..turn] { done < frame.joints.size }
    invariant every forces: Values {
      stresses.has(forces)
        == (forces.is_zero_from(equations.size) and every done in joint_order[..turn] {
          balances[2 * done].total(forces) == 0 and balances[2 * done + 1].total(forces) == 0
        })
    }

    _ = stresses.impose(balances[2 * joint])
    _ = stresses.impose(balances[2 * joint + 1])
  }

  prove every unknown in 0..balances.size { joint_order.has(unknown / 2) }
  stresses
}

// For each of the first `count` unknowns, says whether there's a solution in which it isn't 0.
fn ever_set(space: Space, count: Size) -> List<Bool> {
  claim result.size == count
  claim every index in 0..count {
    result[index] == any values: Values { space.has(values) and values.at(index) != 0 }
  } by {
    space.sets_if_basis_does(index)
  }

  var is_set = List.filled(count, false)
  for at, solution in space.basis {
    invariant every index in 0..count {
      is_set[index] == any done in 0..at { space.basis[done].vector.value(index) != 0 }
    }

    for index, entry in solution.vector.entries {
      invariant every other in 0..count {
        is_set[other]
          == ((not _rest.has(other) and solution.vector.value(other) != 0)
            or any done in 0..at { space.basis[done].vector.value(other) != 0 })
      }

      if index < count and not entry.is_zero() { is_set[index] = true }
    }
  }

  is_set
}
