// A motion gives each joint a velocity. This module says which ones a frame allows, as equations
// whose unknowns are those velocities: 2j is joint j's along x, and 2j + 1 is its along y.
import big { Integer, Nat }
import ./body { keeps_shape, keeps_triangle }
import ./frame { Bar, Frame, Point, Support, Track }
import ./mixing { is_mix_of }
import ./solver { Equation, Term, satisfies }
import ./vector { Values, Vector }

pub data Motion { vector: Vector }

pub fn Motion.velocity(self, joint: Size) -> Point {
  claim result.x.value() == @vector.values().at(2 * joint)
  claim result.y.value() == @vector.values().at(2 * joint + 1)

  Point { x: @vector.at(2 * joint), y: @vector.at(2 * joint + 1) }
}

pub spec fn moves(velocities: Values, joint: Int) -> Bool {
  velocities.at(2 * joint) != 0 or velocities.at(2 * joint + 1) != 0
}

// Returns the joints that move, in the frame's order.
pub fn Motion.moving_joints(self) -> List<Size> {
  claim every joint: Size { result.has(joint) == moves(@vector.values(), joint) }

  var joints: List<Size> = @vector.entries.map((unknown, _) => Size(unknown / 2))
  joints.sort()
  joints.dedup()
  joints
}

// A motion can be scaled or reversed at will. Dividing by this number puts it in a standard form,
// in which the largest x or y has size 1, and the first that isn't 0 is positive.
pub fn Motion.unit(self) -> Integer {
  first = @vector.entries.keys().min() else panic("a motion moves some joint")
  var largest = Nat.zero()
  for _, part in @vector.entries {
    if part.magnitude.compare(largest) > 0 { largest = part.magnitude }
  }

  Integer.from_sign_and_magnitude(@vector.at(first).negative, largest)
}

// What it means for a frame to allow some velocities. The equations below are proved to agree.
pub spec fn is_allowed(frame: Frame, velocities: Values) -> Bool {
  respects_supports(frame, velocities) and keeps_lengths(frame, frame.bars, velocities)
}

// The same, if the velocities are only for joints that the frame has.
pub spec fn is_motion(frame: Frame, velocities: Values) -> Bool {
  velocities.is_zero_from(2 * frame.joints.size) and is_allowed(frame, velocities)
}

// The frame's motions are just these, and the sums of their multiples.
pub spec fn are_all_motions(frame: Frame, motions: [Motion]) -> Bool {
  (every each in motions { is_motion(frame, each.vector.values()) }) and every velocities: Values {
    if is_motion(frame, velocities) { is_mix_of(velocities, parts_of(motions)) }
  }
}

pub spec fn parts_of(motions: [Motion]) -> [Values] {
  opaque

  claim result.size == motions.size
  claim every i in 0..result.size { result[i] == motions[i].vector.values() }

  motions.map(each => each.vector.values())
}

pub spec fn keeps_lengths(frame: Frame, bars: [Bar], velocities: Values) -> Bool {
  every bar in bars { frame.has_ends(bar) and stretch(frame, bar, velocities) == 0 }
}

// Half of the rate at which a bar's squared length changes.
pub spec fn stretch(frame: Frame, bar: Bar, velocities: Values) -> Int {
  require frame.has_ends(bar)

  (from, to) = (frame.joints[bar.from].at, frame.joints[bar.to].at)
  (to.x.value() - from.x.value()) * (velocities.at(2 * bar.to) - velocities.at(2 * bar.from))
    + (to.y.value() - from.y.value()) * (
      velocities.at(2 * bar.to + 1) - velocities.at(2 * bar.from + 1)
    )
}

pub spec fn respects_supports(frame: Frame, velocities: Values) -> Bool {
  every joint in 0..frame.joints.size { respects(frame.joints[joint].support, joint, velocities) }
}

pub spec fn respects(support: Support?, joint: Int, velocities: Values) -> Bool {
  (x, y) = (velocities.at(2 * joint), velocities.at(2 * joint + 1))
  match support {
    some(:pin) => x == 0 and y == 0
    some(:roller(track)) => x * track.y.value() == y * track.x.value()
    none => true
  }
}

// The sum of load times velocity, over both axes of the first `count` joints.
pub spec fn load_work(frame: Frame, count: Int, velocities: Values) -> Int {
  require 0 <= count <= frame.joints.size

  if count == 0 { return 0 }
  earlier = load_work(frame, count - 1, velocities)
  load = frame.joints[count - 1].load else return earlier
  earlier
    + load.x.value() * velocities.at(2 * count - 2)
    + load.y.value() * velocities.at(2 * count - 1)
}

pub fn unknown_count(frame: Frame) -> Size { 2 * frame.joints.size }

// Returns the terms of the dot product of a joint's velocity and `direction`.
fn along(joint: Size, direction: Point) -> List<Term> {
  claim every velocities: Values {
    result.sum(term => term.coefficient.value() * velocities.at(term.unknown))
      == direction.x.value() * velocities.at(2 * joint)
        + direction.y.value() * velocities.at(2 * joint + 1)
  }

  [
    Term { unknown: 2 * joint, coefficient: direction.x },
    Term { unknown: 2 * joint + 1, coefficient: direction.y },
  ]
}

// A bar keeps its length, to first order, if its ends don't move apart along it.
pub fn bar_equation(frame: Frame, bar: Bar) -> Equation {
  require frame.has_ends(bar)
  claim every velocities: Values { result.total(velocities) == stretch(frame, bar, velocities) }

  Equation {
    terms: along(bar.to, frame.step(bar.from, bar.to))
      + along(bar.from, frame.step(bar.to, bar.from)),
  }
}

fn pin_equations(joint: Size) -> List<Equation> {
  claim every velocities: Values {
    satisfies(velocities, result) == respects(:pin, joint, velocities)
  }

  [
    Equation { terms: along(joint, Point.of(1, 0)) },
    Equation { terms: along(joint, Point.of(0, 1)) },
  ]
}

pub fn pins_for(joints: [Size]) -> List<Equation> {
  claim every velocities: Values {
    satisfies(velocities, result) == every joint in joints { not moves(velocities, joint) }
  }

  var equations = List<Equation>()
  for joint in joints { equations.append(pin_equations(joint)) }
  equations
}

// A roller can't move at right angles to its track.
fn roller_equation(joint: Size, track: Track) -> Equation {
  claim every velocities: Values {
    (result.total(velocities) == 0) == respects(:roller(track), joint, velocities)
  }

  Equation { terms: along(joint, track.turned_left()) }
}

pub fn support_equations(frame: Frame) -> List<Equation> {
  claim every velocities: Values {
    satisfies(velocities, result) == respects_supports(frame, velocities)
  }

  var equations = List<Equation>()
  for index, joint in frame.joints {
    match joint.support {
      some(:pin) => equations.append(pin_equations(index))
      some(:roller(track)) => equations.push(roller_equation(index, track))
      none => {}
    }
  }

  equations
}

// Says that the loads do no work. Its total is the work that's done against them, as a bar's is the
// work that's done against its tension.
pub fn load_equation(frame: Frame) -> Equation {
  claim every velocities: Values {
    result.total(velocities) == -load_work(frame, frame.joints.size, velocities)
  }

  var equation = Equation { terms: [] }
  for index, joint in frame.joints {
    invariant every velocities: Values {
      equation.total(velocities) == -load_work(frame, index, velocities)
    }

    if joint.load is some(load) { equation.terms.append(along(index, load.reversed())) }
  }

  equation
}

// Says that a joint moves as if it were welded to a bar, given that the bar keeps its length.
pub fn welded_equations(frame: Frame, bar: Bar, joint: Size) -> List<Equation> {
  require frame.has_ends(bar), joint < frame.joints.size
  claim every velocities: Values {
    satisfies(velocities, result) == keeps_triangle(frame, bar, joint, velocities)
  }

  var real = Equation { terms: [] }, imaginary = Equation { terms: [] }
  add_product(edit real, edit imaginary, joint, frame.step(bar.from, bar.to))
  add_product(edit real, edit imaginary, bar.from, frame.step(bar.to, joint))
  add_product(edit real, edit imaginary, bar.to, frame.step(joint, bar.from))

  // The prover finds these two identities much sooner than it finds the claim.
  prove every velocities: Values {
    real.total(velocities) == body.real_change(frame, bar, joint, velocities)
  }

  prove every velocities: Values {
    imaginary.total(velocities) == body.imaginary_change(frame, bar, joint, velocities)
  }

  [real, imaginary]
}

// Adds a corner's velocity times a side, as complex numbers.
fn add_product(edit real: Equation, edit imaginary: Equation, corner: Size, side: Point) {
  claim every velocities: Values {
    real.total(velocities)
      == (old real).total(velocities)
        + side.x.value() * velocities.at(2 * corner)
        - side.y.value() * velocities.at(2 * corner + 1)
  }

  claim every velocities: Values {
    imaginary.total(velocities)
      == (old imaginary).total(velocities)
        + side.y.value() * velocities.at(2 * corner)
        + side.x.value() * velocities.at(2 * corner + 1)
  }

  real.terms.append(along(corner, Point { x: side.x, y: side.y.neg() }))
  imaginary.terms.append(along(corner, Point { x: side.y, y: side.x }))
}

// Says that the whole frame moves as one rigid body.
pub fn one_body_equations(frame: Frame) -> List<Equation> {
  claim every velocities: Values {
    satisfies(velocities, result) == keeps_shape(frame, velocities)
  }

  other = frame.joints.find_where(joint => joint.at != frame.joints[0].at)
    else return heap_equations(frame)
  spine_equations(frame, Bar { from: 0, to: other })
}

// A spine is any two joints at different places, whether or not a bar joins them. This says that it
// keeps its length, and that every joint moves as if it were welded to it.
fn spine_equations(frame: Frame, spine: Bar) -> List<Equation> {
  proved require frame.has_ends(spine), frame.joints[spine.from].at != frame.joints[spine.to].at
  claim every velocities: Values {
    satisfies(velocities, result) == keeps_shape(frame, velocities)
  } by {
    body.spine_decides_shape(frame, spine, velocities)
  }

  var equations: List<Equation> = [bar_equation(frame, spine)]
  for joint in 0..frame.joints.size {
    invariant every velocities: Values {
      satisfies(velocities, equations)
        == (stretch(frame, spine, velocities) == 0
          and every done in 0..joint { keeps_triangle(frame, spine, done, velocities) })
    }

    equations.append(welded_equations(frame, spine, joint))
  }

  equations
}

// Joints that are all at one place just have to stay together.
fn heap_equations(frame: Frame) -> List<Equation> {
  proved require every joint in frame.joints { joint.at == frame.joints[0].at }
  claim every velocities: Values {
    satisfies(velocities, result) == keeps_shape(frame, velocities)
  } by {
    body.heap_keeps_shape(frame, velocities)
  }

  var equations = List<Equation>()
  for joint in 1..frame.joints.size {
    invariant every velocities: Values {
      satisfies(velocities, equations)
        == every done in 0..joint { body.moves_like_first(done, velocities) }
    }

    equations.append(following_equations(joint))
  }

  equations
}

// Says that a joint has the same velocity as the first one.
fn following_equations(joint: Size) -> List<Equation> {
  claim every velocities: Values {
    satisfies(velocities, result) == body.moves_like_first(joint, velocities)
  }

  [
    Equation { terms: along(joint, Point.of(1, 0)) + along(0, Point.of(-1, 0)) },
    Equation { terms: along(joint, Point.of(0, 1)) + along(0, Point.of(0, -1)) },
  ]
}
