part of balance_spec

// This is the principle of virtual work: loads that can be balanced do no work in any motion.
pub proof fn balanced_loads_do_no_work(frame: Frame, velocities: Values) {
  require is_allowed(frame, velocities)
  claim every forces: Values {
    if is_balance(frame, forces) { load_work(frame, frame.joints.size, velocities) == 0 }
  } by {
    supports_do_no_work(frame, forces, velocities, frame.joints.size)
    bars_do_no_work(frame, frame.bars.size, forces, velocities)
  }
}

// The work that the first `bars` bars do on the first `joints` joints.
spec fn pull_work(frame: Frame, bars: Int, forces: Values, velocities: Values, joints: Int) -> Int {
  require 0 <= bars <= frame.bars.size

  if joints <= 0 { return 0 }
  (x, y) = (2 * joints - 2, 2 * joints - 1)
  pull_work(frame, bars, forces, velocities, joints - 1)
    + pulls(frame, bars, forces, x) * velocities.at(x)
    + pulls(frame, bars, forces, y) * velocities.at(y)
}

proof fn supports_do_no_work(frame: Frame, forces: Values, velocities: Values, joints: Int) {
  require 0 <= joints <= frame.joints.size
  require is_balance(frame, forces), respects_supports(frame, velocities)
  claim scale(frame, forces) * load_work(frame, joints, velocities)
      + pull_work(frame, frame.bars.size, forces, velocities, joints)
    == 0

  if joints > 0 {
    last = joints - 1
    supports_do_no_work(frame, forces, velocities, last)
    support_does_no_work(
      frame.joints[last].support,
      last,
      needed(frame, forces, 2 * last),
      needed(frame, forces, 2 * last + 1),
      velocities,
    )
  }
}

proof fn support_does_no_work(support: Support?, joint: Int, x: Int, y: Int, velocities: Values) {
  require can_give(support, x, y), motion.respects(support, joint, velocities)
  claim x * velocities.at(2 * joint) + y * velocities.at(2 * joint + 1) == 0
}

proof fn bars_do_no_work(frame: Frame, bars: Int, forces: Values, velocities: Values) {
  require 0 <= bars <= frame.bars.size, keeps_lengths(frame, frame.bars, velocities)
  claim pull_work(frame, bars, forces, velocities, frame.joints.size) == 0

  if bars == 0 {
    no_bars_no_work(frame, forces, velocities, frame.joints.size)
  } else {
    bars_do_no_work(frame, bars - 1, forces, velocities)
    one_more_bar(frame, bars - 1, forces, velocities, frame.joints.size)

    // The work that a bar does on its ends goes with its stretch, which is 0.
    bar = frame.bars[bars - 1]
    prove end_work(frame, bar, velocities, bar.from) + end_work(frame, bar, velocities, bar.to)
      == -stretch(frame, bar, velocities)
  }
}

proof fn no_bars_no_work(frame: Frame, forces: Values, velocities: Values, joints: Int) {
  claim pull_work(frame, 0, forces, velocities, joints) == 0

  if joints > 0 { no_bars_no_work(frame, forces, velocities, joints - 1) }
}

spec fn end_work(frame: Frame, bar: Bar, velocities: Values, joint: Int) -> Int {
  require frame.has_ends(bar)

  pull(frame, bar, 2 * joint) * velocities.at(2 * joint)
    + pull(frame, bar, 2 * joint + 1) * velocities.at(2 * joint + 1)
}

// A bar only does work on its two ends.
proof fn one_more_bar(frame: Frame, index: Int, forces: Values, velocities: Values, joints: Int) {
  require 0 <= index < frame.bars.size, joints >= 0

  spec bar = frame.bars[index]
  claim pull_work(frame, index + 1, forces, velocities, joints)
    == pull_work(frame, index, forces, velocities, joints)
      + (if bar.from < joints {
        forces.at(index) * end_work(frame, bar, velocities, bar.from)
      } else {
        0
      })
      + (if bar.to < joints {
        forces.at(index) * end_work(frame, bar, velocities, bar.to)
      } else {
        0
      })

  if joints > 0 {
    one_more_bar(frame, index, forces, velocities, joints - 1)
    prove pull_work(frame, index + 1, forces, velocities, joints)
        - pull_work(frame, index + 1, forces, velocities, joints - 1)
      == pull_work(frame, index, forces, velocities, joints)
        - pull_work(frame, index, forces, velocities, joints - 1)
        + forces.at(index) * end_work(frame, bar, velocities, joints - 1)
  }
}

// If just one joint moves, by 1 along one axis, then the work that's done is the force there.
pub proof fn load_is_work(frame: Frame, count: Int, unknown: Int) {
  require 0 <= count <= frame.joints.size, 0 <= unknown < 2 * frame.joints.size
  claim load_work(frame, count, unit(unknown))
    == if unknown / 2 < count { load(frame, unknown) } else { 0 }

  if count > 0 { load_is_work(frame, count - 1, unknown) }
}

pub proof fn pulls_are_work(
  frame: Frame,
  equations: [Equation],
  count: Int,
  forces: Values,
  unknown: Int,
) {
  require 0 <= count <= frame.bars.size <= equations.size, unknown >= 0
  require every index, bar in frame.bars {
    equations[index].total(unit(unknown)) == stretch(frame, bar, unit(unknown))
  }

  claim balance_equations.work(equations, count, forces, unit(unknown))
    == -pulls(frame, count, forces, unknown)

  if count > 0 { pulls_are_work(frame, equations, count - 1, forces, unknown) }
}
