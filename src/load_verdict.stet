// Decides whether a frame carries its loads.
//
// Bars and supports do no work in a motion that the frame allows. So they can balance the loads
// just when the loads do none either.
import ./balance_spec { can_balance }
import ./fixed_forces { Forces }
import ./frame { Frame }
import ./motion { Motion, is_allowed, load_work }

pub type LoadVerdict =
  | carried(Forces)     // The bars and supports can balance the loads.
  | drives(List<Size>)  // These index the flexes and then the drifts, in ascending order.
  | unbalanced          // There are no supports, and the loads would slide or turn the frame.

pub spec fn is_driven(frame: Frame, motion: Motion) -> Bool {
  load_work(frame, frame.joints.size, motion.vector.values()) != 0
}

pub spec fn LoadVerdict.is_right(self, frame: Frame, flexes: [Motion], drifts: [Motion]) -> Bool {
  is_pushed_away = (every joint in frame.joints { joint.support is none })
    and any drift in drifts { is_driven(frame, drift) }
  match self {
    :carried(forces) => can_balance(frame) and forces.are_right(frame)
    :drives(driven) =>
      not can_balance(frame) and not is_pushed_away and are_driven(frame, flexes + drifts, driven)
    :unbalanced => not can_balance(frame) and is_pushed_away
  }
}

spec fn are_driven(frame: Frame, motions: [Motion], driven: [Size]) -> Bool {
  every index: Size {
    driven.has(index) == (index < motions.size and is_driven(frame, motions[index]))
  }
}

pub fn judge(frame: Frame, joint_order: [Size], flexes: [Motion], drifts: [Motion]) -> LoadVerdict {
  proved require every joint in 0..frame.joints.size { joint_order.has(joint) }
  proved require every each in flexes + drifts { is_allowed(frame, each.vector.values()) }
  claim result.is_right(frame, flexes, drifts)

  driven = driven_motions(frame, flexes + drifts)
  last = driven.last() else return :carried(fixed_forces.forces(frame, joint_order))
  proof balance_spec.balanced_loads_do_no_work(frame, (flexes + drifts)[last].vector.values())
  if frame.support_count() == 0 and driven.any(index => index >= flexes.size) {
    :unbalanced
  } else {
    :drives(driven)
  }
}

fn driven_motions(frame: Frame, motions: [Motion]) -> List<Size> {
  claim are_driven(frame, motions, result)

  loads = motion.load_equation(frame)
  var driven = List<Size>()
  for index, each in motions {
    if not loads.holds_for(each.vector) { driven.push(index) }
  }

  driven
}
