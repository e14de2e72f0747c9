// A motion gives each joint a velocity. This module says which ones a frame allows, as equations
// whose unknowns are those velocities: 2j is joint j's along x, and 2j + 1 is its along y.
import big { Integer }
import ./frame { Bar, Frame, Point }
import ./solver { Equation, Term }
import ./vector { Vector }

pub data Motion { vector: Vector }

pub fn Motion.velocity(self, joint: Size) -> Point {
  Point { x: @vector.at(2 * joint), y: @vector.at(2 * joint + 1) }
}

// Returns the joints that move, in the frame's order.
pub fn Motion.moving_joints(self) -> List<Size> {
  var joints: List<Size> = @vector.entries.map((unknown, _) => Size(unknown / 2))
  joints.sort()
  joints.dedup()
  joints
}

// Returns the largest x or y of any velocity, without its sign.
pub fn Motion.largest_part(self) -> Integer {
  var largest = Integer.from_int(0)
  for _, part in @vector.entries {
    if part.magnitude.compare(largest.magnitude) > 0 { largest = part.abs() }
  }

  largest
}

pub fn unknown_count(frame: Frame) -> Size { 2 * frame.joints.size }

// Returns the terms of the dot product of a joint's velocity and `direction`.
fn along(joint: Size, direction: Point) -> List<Term> {
  [
    Term { unknown: 2 * joint, coefficient: direction.x },
    Term { unknown: 2 * joint + 1, coefficient: direction.y },
  ]
}

// A bar keeps its length, to first order, if its ends don't move apart along it.
pub fn bar_equation(frame: Frame, bar: Bar) -> Equation {
  Equation {
    terms: along(bar.to, frame.step(bar.from, bar.to))
      + along(bar.from, frame.step(bar.to, bar.from)),
  }
}

pub fn pin_equations(joint: Size) -> List<Equation> {
  [
    Equation { terms: along(joint, Point.of(1, 0)) },
    Equation { terms: along(joint, Point.of(0, 1)) },
  ]
}

// A roller can't move at right angles to its track.
fn roller_equation(joint: Size, track: Point) -> Equation {
  Equation { terms: along(joint, track.turned_left()) }
}

pub fn support_equations(frame: Frame) -> List<Equation> {
  var equations = List<Equation>()
  for index, joint in frame.joints {
    match joint.support {
      some(:pin) => equations.append(pin_equations(index))
      some(:roller(track)) => equations.push(roller_equation(index, track))
      none => {}
    }
  }

  equations
}

// Says that a joint moves as if it were welded to a bar, given that the bar keeps its length.
//
// Read points as complex numbers. The three joints' triangle then keeps its shape if each velocity
// times the opposite side adds up to 0. The two equations are that sum's real and imaginary parts.
pub fn carried_equations(frame: Frame, bar: Bar, joint: Size) -> List<Equation> {
  var real = List<Term>(), imaginary = List<Term>()
  for (corner, side) in [
    (joint, frame.step(bar.from, bar.to)),
    (bar.from, frame.step(bar.to, joint)),
    (bar.to, frame.step(joint, bar.from)),
  ] {
    real.append(along(corner, Point { x: side.x, y: side.y.neg() }))
    imaginary.append(along(corner, Point { x: side.y, y: side.x }))
  }

  [Equation { terms: real }, Equation { terms: imaginary }]
}
