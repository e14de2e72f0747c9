// Chooses the order in which a frame's equations are solved. Any order gives a right answer, but it
// decides the time that takes, and which motions and spare bars are shown where there's a choice.
//
// Working from one end of a long truss to the other makes every step rewrite all that came before,
// in ever longer numbers. So this uses *nested dissection*: cut the frame in two, solve each half
// in the same way, and leave the joints along the cut until last.
import big { Integer }
import ./frame { Frame }

// Returns the indexes of all the joints, in the order to take them.
pub fn joint_order(frame: Frame) -> List<Size> {
  claim every joint in 0..frame.joints.size { result.has(joint) }

  var neighbors = List.filled(frame.joints.size, List<Size>())
  for bar in frame.bars {
    neighbors[bar.from].push(bar.to)
    neighbors[bar.to].push(bar.from)
  }

  dissect(frame, neighbors, frame.joint_indexes())
}

// Returns the indexes of all the bars. Each is taken when the later of its ends is.
pub fn bar_order(frame: Frame, joints: [Size]) -> List<Size> {
  claim every index in result { index < frame.bars.size }
  claim every index in 0..frame.bars.size { result.has(index) }
  claim every later in 0..result.size {
    every earlier in 0..later { result[earlier] != result[later] }
  }

  var turns = List.filled(frame.joints.size, 0)
  for turn, joint in joints { turns[joint] = turn }

  var bars = List.filled_by(frame.bars.size, index => Size(index))
  bars.sort_by(index => max(turns[frame.bars[index].from], turns[frame.bars[index].to]))
  bars
}

fn dissect(frame: Frame, neighbors: [List<Size>], joints: [Size]) -> List<Size> {
  claim every joint in joints { result.has(joint) }

  if joints.size <= 2 { return joints }

  upright = Cut.through(neighbors, sorted_along(joints, joint => frame.joints[joint].at.x))
  level = Cut.through(neighbors, sorted_along(joints, joint => frame.joints[joint].at.y))
  cut = if upright.border.size <= level.border.size { upright } else { level }
  dissect(frame, neighbors, cut.before) + dissect(frame, neighbors, cut.after) + cut.border
}

// No bar goes from `before` to `after`.
data Cut { before: List<Size>, border: List<Size>, after: List<Size> }

// Cuts a row of joints in the middle.
fn Cut.through(neighbors: [List<Size>], row: [Size]) -> Cut {
  claim every joint in row {
    result.before.has(joint) or result.border.has(joint) or result.after.has(joint)
  }

  middle = row.size / 2
  far_side = Set.of(row[middle..])
  var cut = Cut { before: [], border: [], after: row[middle..] }
  for joint in row[..middle] {
    crosses = neighbors[joint].any(neighbor => far_side.has(neighbor))
    if crosses { cut.border.push(joint) } else { cut.before.push(joint) }
  }

  cut
}

fn sorted_along(joints: [Size], coordinate: fn(Size) -> Integer) -> List<Size> {
  var row = copy joints
  row.sort_with((a, b) => coordinate(a).compare(coordinate(b)) < 0)
  row
}
