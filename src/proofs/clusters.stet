part of clusters

spec fn are_movers(movers: [List<Size>], frame: Frame, motions: [Motion]) -> Bool {
  movers.size == frame.joints.size and every joint in 0..movers.size {
    every index: Size {
      movers[joint].has(index)
        == (index < motions.size and moves(motions[index].vector.values(), joint))
    }
  }
}

proof fn still_without_movers(frame: Frame, motions: [Motion], movers: [List<Size>], joint: Size) {
  require are_all_motions(frame, motions), are_movers(movers, frame, motions)
  require joint < frame.joints.size
  claim movers[joint].is_empty() == not can_move(frame, joint)

  if movers[joint].is_empty() {
    // No listed motion moves the joint, so no mix of them does.
    prove every index in 0..motions.size {
      not movers[joint].has(index) and not moves(parts_of(motions)[index], joint)
    }

    prove every velocities: Values {
      if is_motion(frame, velocities) { not moves(velocities, joint) }
    } by {
      mixing.mix_is_zero_at(velocities, parts_of(motions), 2 * joint)
      mixing.mix_is_zero_at(velocities, parts_of(motions), 2 * joint + 1)
    }
  } else {
    prove movers[joint].has(movers[joint][0])
  }
}

// Equations hold for all of a frame's motions just when they hold for the listed ones.
proof fn motions_decide(frame: Frame, motions: [Motion], equations: [Equation]) {
  require are_all_motions(frame, motions)
  claim (every each in motions { satisfies(each.vector.values(), equations) })
    == every velocities: Values {
      if is_motion(frame, velocities) { satisfies(velocities, equations) }
    }

  if every each in motions { satisfies(each.vector.values(), equations) } {
    prove every velocities: Values {
      every equation in equations {
        if is_motion(frame, velocities) { equation.total(velocities) == 0 }
      }
    } by {
      equation.holds_for_mix(velocities, parts_of(motions))
    }
  }
}

// The joint always moves as if it were welded to the bar.
spec fn is_welded(frame: Frame, bar: Bar, joint: Size) -> Bool {
  frame.has_ends(bar) and joint < frame.joints.size and every velocities: Values {
    if is_motion(frame, velocities) { keeps_triangle(frame, bar, joint, velocities) }
  }
}

proof fn welded_joints_are_body(frame: Frame, seed: Size, joints: [Size]) {
  require seed < frame.bars.size
  require every joint: Size {
    joints.has(joint) == is_welded(frame, frame.bars[seed], joint)
  }

  claim joints.has(frame.bars[seed].from) and joints.has(frame.bars[seed].to)
  claim is_whole_body(frame, joints)

  bar = frame.bars[seed]
  prove is_welded(frame, bar, bar.from) and is_welded(frame, bar, bar.to)
  prove every velocities: Values {
    if is_motion(frame, velocities) { move_as_one(frame, joints, velocities) }
  } by {
    prove every joint in joints {
      Body.of(frame, bar, velocities).includes(frame, joint, velocities)
    } by {
      body.welded_to_bar(frame, bar, joint, velocities)
    }
  }

  prove every other in 0..frame.joints.size {
    if is_rigid(frame, joints + [other]) { is_welded(frame, bar, other) }
  } by {
    prove every velocities: Values {
      if is_motion(frame, velocities) { keeps_triangle(frame, bar, other, velocities) }
    } by {
      body.one_body_is_rigid(frame, joints + [other], bar, other, velocities)
    }
  }
}
