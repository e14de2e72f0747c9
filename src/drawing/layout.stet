// Fits a frame onto a picture, and sizes its marks. The frame's exact numbers become floats here,
// and nothing in the report depends on those.
import big { Integer }
import ../frame { Bar, Frame, Point }

pub const width = 900.0
const margin = 70.0
const max_frame_height = 420.0

// A position or a step in the picture, in pixels. Its y axis points down.
pub data Pixel { x: F64, y: F64 }

pub fn Pixel.length(self) -> F64 { (@x * @x + @y * @y).sqrt() }

pub fn Pixel.plus(self, step: Pixel, times: F64) -> Pixel {
  Pixel { x: @x + step.x * times, y: @y + step.y * times }
}

pub fn Pixel.minus(self, other: Pixel) -> Pixel { Pixel { x: @x - other.x, y: @y - other.y } }

pub fn Pixel.distance_to(self, other: Pixel) -> F64 { @minus(other).length() }

pub fn Pixel.dot(self, other: Pixel) -> F64 { @x * other.x + @y * other.y }

pub fn Pixel.turned(self) -> Pixel { Pixel { x: -@y, y: @x } }

// Returns `step` divided by `unit`, which mustn't be 0 or much smaller than the step. The division
// is done first, since exact numbers may be too large for a float.
pub fn scaled(step: Point, unit: Integer) -> Pixel {
  Pixel {
    x: step.x.divide_to_float(unit) else panic("the quotient is small"),
    y: -(step.y.divide_to_float(unit) else panic("the quotient is small")),
  }
}

// Returns a step of one pixel in the direction of `step`, which mustn't be 0.
pub fn heading(step: Point) -> Pixel {
  rough = scaled(step, step.x.abs().add(step.y.abs()))
  Pixel { x: rough.x / rough.length(), y: rough.y / rough.length() }
}

const compass_steps = [(-1, 1), (1, 1), (-1, -1), (1, -1), (0, 1), (0, -1), (-1, 0), (1, 0)]
const compass: List<Pixel> = compass_steps.map(((x, y)) => heading(Point.of(x, y)))

// Of the eight compass directions, returns those with the least `overflow`, starting with the one
// that's farthest from all of `taken`.
pub fn clearest_headings(taken: [Pixel], overflow: fn(Pixel) -> F64) -> List<Pixel> {
  least = compass.map(way => overflow(way)).min_by(it => it) else panic("the compass isn't empty")
  compass.filter(way => overflow(way) == least).sorted_by(way => {
    var closeness = -1.0
    for other in taken { closeness = max(closeness, way.dot(other)) }
    closeness
  })
}

// An upright box, which reaches as far as `half` to each side of its center.
pub data Area { center: Pixel, half: Pixel }

// Whether a straight line passes through the box, once that has grown by `spare` on every side.
pub fn Area.meets(self, from: Pixel, to: Pixel, spare: F64) -> Bool {
  (across, down) = (@half.x + spare, @half.y + spare)
  run = Pixel { x: (to.x - from.x) / 2.0, y: (to.y - from.y) / 2.0 }
  gap = @center.minus(from.plus(run, 1.0))

  // They miss each other just when there's a gap between them in one of three directions: across,
  // down, or square to the line.
  gap.x.abs() <= across + run.x.abs()
    and gap.y.abs() <= down + run.y.abs()
    and (gap.x * run.y - gap.y * run.x).abs() <= across * run.y.abs() + down * run.x.abs()
}

// Whether two boxes overlap, once one of them is `spare` wider on its left and on its right.
pub fn Area.overlaps(self, other: Area, spare: F64) -> Bool {
  gap = @center.minus(other.center)
  gap.x.abs() < @half.x + other.half.x + spare and gap.y.abs() < @half.y + other.half.y
}

pub data Layout {
  height: F64,
  joints: List<Pixel>,
  typical_bar: F64,  // The median length, which sets how large the marks are.
}

pub fn Layout.of(frame: Frame) -> Layout {
  (left, right) = extremes(frame.joints.map(joint => joint.at.x))
  (bottom, top) = extremes(frame.joints.map(joint => joint.at.y))
  corner = Point { x: left, y: top }
  diagonal = Point { x: right, y: bottom }.minus(corner)
  if diagonal.is_zero() {
    middle = Pixel { x: width / 2.0, y: margin }
    return Layout {
      height: 2.0 * margin,
      joints: frame.joints.map(_ => middle),
      typical_bar: width,
    }
  }

  unit = diagonal.x.sub(diagonal.y)
  extent = scaled(diagonal, unit)
  zoom = 1.0 / max(extent.x / (width - 2.0 * margin), extent.y / max_frame_height)
  origin = Pixel { x: (width - extent.x * zoom) / 2.0, y: margin }
  joints = frame.joints.map(joint => origin.plus(scaled(joint.at.minus(corner), unit), zoom))
  lengths = frame.bars.map(bar => joints[bar.to].distance_to(joints[bar.from]))
  typical_bar = if lengths.is_empty() {
    width
  } else {
    lengths.sorted_by(it => it)[lengths.size / 2]
  }

  Layout { height: extent.y * zoom + 2.0 * margin, joints, typical_bar }
}

// The usual width of a line, which is finer in a crowded picture.
pub fn Layout.pen(self) -> F64 { (@typical_bar / 20.0).clamp(0.6, 3.0) }

// The usual length of an arrow.
pub fn Layout.reach(self) -> F64 { (0.4 * @typical_bar).clamp(12.0, 56.0) }

pub fn Layout.joint_radius(self) -> F64 { 1.5 * @pen() }

// The width of the line around a joint's dot.
pub fn Layout.rim(self) -> F64 { 0.5 * @pen() }

pub fn Layout.length(self, bar: Bar) -> F64 { @joints[bar.to].distance_to(@joints[bar.from]) }

fn extremes(numbers: [Integer]) -> (Integer, Integer) {
  var lowest = numbers[0], highest = numbers[0]
  for number in numbers {
    if number.compare(lowest) < 0 { lowest = number }
    if number.compare(highest) > 0 { highest = number }
  }

  (lowest, highest)
}
