// A flat frame of bars that are pinned together at joints. All of its numbers are exact.
import big { Integer }

// A position, or the step from one position to another. The y axis points up.
pub data Point { x: Integer, y: Integer }

pub fn Point.of(x: Int, y: Int) -> Point {
  Point { x: Integer.from_int(x), y: Integer.from_int(y) }
}

pub fn Point.is_zero(self) -> Bool { @x.is_zero() and @y.is_zero() }

pub fn Point.plus(self, other: Point) -> Point { Point { x: @x.add(other.x), y: @y.add(other.y) } }

pub fn Point.minus(self, other: Point) -> Point { Point { x: @x.sub(other.x), y: @y.sub(other.y) } }

pub fn Point.squared_length(self) -> Integer { @x.mul(@x).add(@y.mul(@y)) }

pub fn Point.reversed(self) -> Point { Point { x: @x.neg(), y: @y.neg() } }

pub fn Point.turned_left(self) -> Point { Point { x: @y.neg(), y: @x } }

pub type Track = Point where not it.is_zero()

// A pin holds its joint still, and a roller lets it slide along a track.
pub type Support = pin | roller(track: Track)

// `load` is the total of the loads on the joint, and is none only if it was given none.
pub data Joint { name: Text, at: Point, support: Support? = none, load: Point? = none }

// The ends are indexes into the frame's joints.
pub data Bar { from: Size, to: Size }

pub data Frame { joints: List<Joint>, bars: List<Bar> }
  where joints.size > 0,
    every bar in bars { bar.from < joints.size and bar.to < joints.size },
    every bar in bars { joints[bar.from].at != joints[bar.to].at }

pub fn Frame.has_ends(self, bar: Bar) -> Bool { bar.from < @joints.size and bar.to < @joints.size }

pub fn Frame.joint_indexes(self) -> List<Size> {
  claim every joint in 0..@joints.size { result.has(joint) }

  List.filled_by(@joints.size, joint => Size(joint))
}

pub fn Frame.support_count(self) -> Int { @joints.count(joint => joint.support is not none) }

pub fn Frame.is_loaded(self) -> Bool { @joints.any(joint => joint.load is not none) }

pub fn Frame.bar_name(self, bar: Bar) -> Text { "{@joints[bar.from].name}-{@joints[bar.to].name}" }

// Returns the step from one joint to another.
pub fn Frame.step(self, from: Size, to: Size) -> Point { @joints[to].at.minus(@joints[from].at) }

// What claims mean by the squared length of the bar with this index. It's 0 if there's no such bar.
pub spec fn Frame.squared_length(self, index: Int) -> Int {
  if not 0 <= index < @bars.size { return 0 }

  (from, to) = (@joints[@bars[index].from].at, @joints[@bars[index].to].at)
  (run, rise) = (to.x.value() - from.x.value(), to.y.value() - from.y.value())
  run * run + rise * rise
}
