// Decides whether a frame carries its loads.
//
// Bars and supports do no work in a motion that the frame allows. So they can balance the loads
// just when the loads do none either.
import ./frame { Frame }
import ./motion { Motion }
import ./statics { Forces }

pub type Loading =
  | carried(Forces)
  | drives(List<Size>)  // These index the flexes and then the drifts, in ascending order.
  | unbalanced          // There are no supports, and the loads would slide or turn the frame.

pub fn judge(frame: Frame, joint_order: [Size], flexes: [Motion], drifts: [Motion]) -> Loading {
  loads = motion.load_equation(frame)
  if frame.support_count() == 0 and drifts.any(drift => not loads.holds_for(drift.vector)) {
    return :unbalanced
  }

  var driven = List<Size>()
  for index, each in flexes + drifts {
    if not loads.holds_for(each.vector) { driven.push(index) }
  }

  if driven.is_empty() { :carried(statics.forces(frame, joint_order)) } else { :drives(driven) }
}
