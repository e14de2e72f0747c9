// The arrows that show a motion's velocities, or a frame's loads.
import markup
import ../frame { Frame }
import ../motion { Motion }
import ./layout { Layout, Pixel }
import ./shapes { line, points }

pub const arrow_color = "#d6341c"
const reach_past_support = 36.0  // A shorter arrow's head could be hidden under a support.

pub data Arrow {
  start: Pixel,
  forward: Pixel,  // A step of one pixel, toward the tip.
  neck: Pixel,     // Where the shaft meets the head.
  tip: Pixel,
  barb: F64,  // How far the head sticks out on each side.
  thickness: F64,
}

// One panel's arrows, by the index of the joint that each starts at.
pub type Arrows = Map<Size, Arrow>

// `length` counts from the rim of a joint's dot, so that even the slowest shows which way it goes.
pub fn Arrow.of(places: Layout, start: Pixel, forward: Pixel, length: F64) -> Arrow {
  head = 3.2 * places.pen()
  tip = start.plus(forward, places.joint_radius() + max(length, head))
  neck = tip.plus(forward, -head)
  Arrow { start, forward, neck, tip, barb: 0.45 * head, thickness: 0.8 * places.pen() }
}

pub fn Arrow.mark(self) -> Html {
  across = @forward.turned()
  head = [@tip, @neck.plus(across, @barb), @neck.plus(across, -@barb)]
  "{line(@start, @neck, arrow_color, @thickness)}<polygon points='{points(head)}' fill='{arrow_color}'/>\n"
}

// These are to scale, and point the way that the report's velocities do.
pub fn for_motion(motion: Motion, places: Layout) -> Arrows {
  unit = motion.unit()
  Map.of(motion.moving_joints(), joint => {
    velocity = motion.velocity(joint)
    forward = layout.heading(if unit.negative { velocity.reversed() } else { velocity })
    length = places.reach() * layout.scaled(velocity, unit).length()
    (joint, Arrow.of(places, places.joints[joint], forward, length))
  })
}

// These show only direction.
pub fn for_loads(frame: Frame, places: Layout) -> Arrows {
  var found = Map<Size, Arrow>()
  for index, joint in frame.joints {
    if joint.load is some(load) and not load.is_zero() {
      reach = places.reach()
      length = if joint.support is none { reach } else { max(reach, reach_past_support) }
      found[index] = Arrow.of(places, places.joints[index], layout.heading(load), length)
    }
  }

  found
}
