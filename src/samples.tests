// Generated frames. Their joints are on a tiny grid, so they often line up or coincide.
import ./frame { Frame }
import ./model { Sketch }
import ./motion { Motion }
import ./parser

pub type Coordinate = Int where 0 <= it <= 3
pub type Slope = Int where -2 <= it <= 2
pub type JointCount = Int where 1 <= it <= 8
pub type Footing = pin | level_roller | sloped_roller(Slope)

// A joint's number is taken modulo the count.
pub data Sample {
  joint_count: JointCount,
  positions: [(Coordinate, Coordinate); 8],
  bars: List<(u8, u8)>,
  supports: [(u8, Footing)?; 3],
}

// Returns the same frame twice: as the program reads it, and for the model.
pub fn Sample.build(self) -> (Frame, Sketch) {
  var text = "", sketch = Sketch { joints: [], bars: [], blocked: [] }
  for index, (x, y) in @positions[..@joint_count] {
    text.add("joint J{index} {x} {y}\n")
    sketch.joints.push((x, y))
  }

  for (first, second) in @bars {
    (from, to) = (Int(first) % @joint_count, Int(second) % @joint_count)
    if sketch.joints[from] == sketch.joints[to] { continue }  // The parser refuses such a bar.
    text.add("bar J{from} J{to}\n")
    sketch.bars.push((from, to))
  }

  for support in @supports {
    (number, footing) = support else continue
    joint = Int(number) % @joint_count
    if sketch.blocked.any(blocked => blocked.0 == joint) { continue }  // It refuses this too.
    match footing {
      :pin => {
        text.add("pin J{joint}\n")
        sketch.blocked.extend([(joint, 1, 0), (joint, 0, 1)])
      }
      :level_roller => {
        text.add("roller J{joint} 1 0\n")
        sketch.blocked.push((joint, 0, 1))
      }
      :sloped_roller(run) => {
        text.add("roller J{joint} {run} 1\n")
        sketch.blocked.push((joint, 1, -run))
      }
    }
  }

  (parser.parse(text), sketch)
}

// Returns a motion as the model takes it.
pub fn velocities(motion: Motion, joint_count: Size) -> List<Int> {
  var parts = List<Int>()
  for joint in 0..joint_count {
    velocity = motion.velocity(joint)
    for part in [velocity.x, velocity.y] { parts.push(part.to_int() else panic("it's small")) }
  }

  parts
}
