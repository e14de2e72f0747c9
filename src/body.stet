// What it means for joints to move as one rigid body. Only claims and proofs use this module.
import ./frame { Bar, Frame }
import ./motion { stretch }
import ./vector { Values }

// A slide, and a turn about the origin. Their rates are fractions, whose denominator is `scale`.
pub spec data Body { scale: Int, slide_x: Int, slide_y: Int, spin: Int }

// The joint has the velocity that this slide and turn give it.
pub spec fn Body.includes(self, frame: Frame, joint: Int, velocities: Values) -> Bool {
  if not 0 <= joint < frame.joints.size { return false }

  at = frame.joints[joint].at
  @scale != 0
    and @scale * velocities.at(2 * joint) == @slide_x - @spin * at.y.value()
    and @scale * velocities.at(2 * joint + 1) == @slide_y + @spin * at.x.value()
}

pub spec fn move_as_one(frame: Frame, joints: [Size], velocities: Values) -> Bool {
  any body: Body {
    every joint in joints { body.includes(frame, joint, velocities) }
  }
}

// The whole frame moves as one body.
pub spec fn keeps_shape(frame: Frame, velocities: Values) -> Bool {
  any body: Body {
    every joint in 0..frame.joints.size { body.includes(frame, joint, velocities) }
  }
}

// Read points as complex numbers. The triangle of a bar and a joint then keeps its shape if each
// velocity times the opposite side adds up to 0. This says so of the real and the imaginary parts.
pub spec fn keeps_triangle(frame: Frame, bar: Bar, joint: Size, velocities: Values) -> Bool {
  require frame.has_ends(bar), joint < frame.joints.size

  real_change(frame, bar, joint, velocities) == 0
    and imaginary_change(frame, bar, joint, velocities) == 0
}

pub spec fn real_change(frame: Frame, bar: Bar, joint: Size, velocities: Values) -> Int {
  opaque

  require frame.has_ends(bar), joint < frame.joints.size

  (side_x, side_y) = offset(frame, bar.from, bar.to)
  (arm_x, arm_y) = offset(frame, bar.from, joint)
  (end_x, end_y) = relative(velocities, bar.from, bar.to)
  (tip_x, tip_y) = relative(velocities, bar.from, joint)
  tip_x * side_x - tip_y * side_y - end_x * arm_x + end_y * arm_y
}

pub spec fn imaginary_change(frame: Frame, bar: Bar, joint: Size, velocities: Values) -> Int {
  opaque

  require frame.has_ends(bar), joint < frame.joints.size

  (side_x, side_y) = offset(frame, bar.from, bar.to)
  (arm_x, arm_y) = offset(frame, bar.from, joint)
  (end_x, end_y) = relative(velocities, bar.from, bar.to)
  (tip_x, tip_y) = relative(velocities, bar.from, joint)
  tip_x * side_y + tip_y * side_x - end_x * arm_y - end_y * arm_x
}

spec fn offset(frame: Frame, from: Size, to: Size) -> (Int, Int) {
  require from < frame.joints.size, to < frame.joints.size

  (start, end) = (frame.joints[from].at, frame.joints[to].at)
  (end.x.value() - start.x.value(), end.y.value() - start.y.value())
}

spec fn relative(velocities: Values, from: Size, to: Size) -> (Int, Int) {
  (
    velocities.at(2 * to) - velocities.at(2 * from),
    velocities.at(2 * to + 1) - velocities.at(2 * from + 1),
  )
}

// The body that a bar is part of, if it keeps its length.
pub spec fn Body.of(frame: Frame, bar: Bar, velocities: Values) -> Body {
  require frame.has_ends(bar)

  (side_x, side_y) = offset(frame, bar.from, bar.to)
  (end_x, end_y) = relative(velocities, bar.from, bar.to)
  (scale, spin) = (side_x * side_x + side_y * side_y, side_x * end_y - side_y * end_x)
  at = frame.joints[bar.from].at
  Body {
    scale,
    spin,
    slide_x: scale * velocities.at(2 * bar.from) + spin * at.y.value(),
    slide_y: scale * velocities.at(2 * bar.from + 1) - spin * at.x.value(),
  }
}

// If a bar keeps its length and a triangle on it keeps its shape, its tip moves with the bar.
pub proof fn welded_to_bar(frame: Frame, bar: Bar, joint: Size, velocities: Values) {
  require frame.has_ends(bar), joint < frame.joints.size
  require frame.joints[bar.from].at != frame.joints[bar.to].at
  require stretch(frame, bar, velocities) == 0, keeps_triangle(frame, bar, joint, velocities)
  claim Body.of(frame, bar, velocities).includes(frame, joint, velocities)

  frame.joints[bar.from].at.x.equals_by_value(frame.joints[bar.to].at.x)
  frame.joints[bar.from].at.y.equals_by_value(frame.joints[bar.to].at.y)
  (side_x, side_y) = offset(frame, bar.from, bar.to)
  (arm_x, arm_y) = offset(frame, bar.from, joint)
  (end_x, end_y) = relative(velocities, bar.from, bar.to)
  (tip_x, tip_y) = relative(velocities, bar.from, joint)
  turns_with_side(side_x, side_y, arm_x, arm_y, end_x, end_y, tip_x, tip_y)
}

proof fn turns_with_side(
  side_x: Int,
  side_y: Int,
  arm_x: Int,
  arm_y: Int,
  end_x: Int,
  end_y: Int,
  tip_x: Int,
  tip_y: Int,
) {
  require side_x != 0 or side_y != 0, side_x * end_x + side_y * end_y == 0
  require tip_x * side_x - tip_y * side_y == end_x * arm_x - end_y * arm_y
  require tip_x * side_y + tip_y * side_x == end_x * arm_y + end_y * arm_x
  claim side_x * side_x + side_y * side_y != 0
  claim (side_x * side_x + side_y * side_y) * tip_x == -(side_x * end_y - side_y * end_x) * arm_y
  claim (side_x * side_x + side_y * side_y) * tip_y == (side_x * end_y - side_y * end_x) * arm_x
}

// Three joints of one body keep their triangle, and two of them keep their distance.
pub proof fn one_body_is_rigid(
  frame: Frame,
  joints: [Size],
  bar: Bar,
  joint: Size,
  velocities: Values,
) {
  require move_as_one(frame, joints, velocities)
  require joints.has(bar.from), joints.has(bar.to), joints.has(joint)
  claim stretch(frame, bar, velocities) == 0 and keeps_triangle(frame, bar, joint, velocities)

  prove every body: Body {
    if every member in joints { body.includes(frame, member, velocities) } {
      stretch(frame, bar, velocities) == 0 and keeps_triangle(frame, bar, joint, velocities)
    }
  } by {
    body.is_rigid(frame, bar, joint, velocities)
  }
}

proof fn Body.is_rigid(self, frame: Frame, bar: Bar, joint: Size, velocities: Values) {
  require @includes(frame, bar.from, velocities), @includes(frame, bar.to, velocities)
  require @includes(frame, joint, velocities)
  claim stretch(frame, bar, velocities) == 0 and keeps_triangle(frame, bar, joint, velocities)

  (side_x, side_y) = offset(frame, bar.from, bar.to)
  (arm_x, arm_y) = offset(frame, bar.from, joint)
  (end_x, end_y) = relative(velocities, bar.from, bar.to)
  (tip_x, tip_y) = relative(velocities, bar.from, joint)
  turning_keeps_shape(@scale, @spin, side_x, side_y, arm_x, arm_y, end_x, end_y, tip_x, tip_y)
}

proof fn turning_keeps_shape(
  scale: Int,
  spin: Int,
  side_x: Int,
  side_y: Int,
  arm_x: Int,
  arm_y: Int,
  end_x: Int,
  end_y: Int,
  tip_x: Int,
  tip_y: Int,
) {
  require scale != 0
  require scale * end_x == -spin * side_y, scale * end_y == spin * side_x
  require scale * tip_x == -spin * arm_y, scale * tip_y == spin * arm_x
  claim side_x * end_x + side_y * end_y == 0
  claim tip_x * side_x - tip_y * side_y == end_x * arm_x - end_y * arm_y
  claim tip_x * side_y + tip_y * side_x == end_x * arm_y + end_y * arm_x
}

// Take any two joints at different places as a spine. The frame keeps its shape just when the spine
// keeps its length, and each triangle on it keeps its shape.
pub proof fn spine_decides_shape(frame: Frame, spine: Bar, velocities: Values) {
  require frame.has_ends(spine), frame.joints[spine.from].at != frame.joints[spine.to].at
  claim keeps_shape(frame, velocities)
    == (stretch(frame, spine, velocities) == 0
      and every joint in 0..frame.joints.size { keeps_triangle(frame, spine, joint, velocities) })

  if stretch(frame, spine, velocities) == 0
      and every joint in 0..frame.joints.size { keeps_triangle(frame, spine, joint, velocities) } {
    prove every joint in 0..frame.joints.size {
      Body.of(frame, spine, velocities).includes(frame, joint, velocities)
    } by {
      welded_to_bar(frame, spine, joint, velocities)
    }
  }

  prove every body: Body {
    every joint in 0..frame.joints.size {
      if every member in 0..frame.joints.size { body.includes(frame, member, velocities) } {
        stretch(frame, spine, velocities) == 0 and keeps_triangle(frame, spine, joint, velocities)
      }
    }
  } by {
    body.is_rigid(frame, spine, joint, velocities)
  }
}

pub spec fn moves_like_first(joint: Int, velocities: Values) -> Bool {
  velocities.at(2 * joint) == velocities.at(0) and velocities.at(2 * joint + 1) == velocities.at(1)
}

// Joints that are all at one place keep their shape just when they stay together.
pub proof fn heap_keeps_shape(frame: Frame, velocities: Values) {
  require every joint in frame.joints { joint.at == frame.joints[0].at }
  claim keeps_shape(frame, velocities)
    == every joint in 0..frame.joints.size { moves_like_first(joint, velocities) }

  slide = Body { scale: 1, slide_x: velocities.at(0), slide_y: velocities.at(1), spin: 0 }
  prove every joint in 0..frame.joints.size {
    slide.includes(frame, joint, velocities) == moves_like_first(joint, velocities)
  }

  prove every body: Body {
    every joint in 0..frame.joints.size {
      if body.includes(frame, 0, velocities) and body.includes(frame, joint, velocities) {
        moves_like_first(joint, velocities)
      }
    }
  }
}
