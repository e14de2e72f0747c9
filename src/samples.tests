// Generated frames. Each is laid out on a tiny grid, so that its joints often line up or coincide,
// and the grid is then placed in one of several ways.
import big { Integer }
import random
import ./frame { Frame, Point }
import ./model { Pair, Row, Sketch, pair }
import ./motion { Motion }
import ./parser

pub type Coordinate = Int where 0 <= it <= 3
pub type Nudge = Int where -1 <= it <= 1
pub type Slope = Int where -2 <= it <= 2
pub type JointCount = Int where 1 <= it <= 8
pub type Footing = pin | level_roller | sloped_roller(Slope)
pub data Spot { x: Coordinate, y: Coordinate, nudge: (Nudge, Nudge) }

// A joint's number is taken modulo the count.
pub data Sample {
  joint_count: JointCount,
  spots: [Spot; 8],
  bars: List<(u8, u8)>,
  supports: [(u8, Footing)?; 3],
}

pub type Placement =
  | tiny      // Coordinates are from 0 to 3.
  | negative  // They're small, and mostly below 0.
  | huge      // They have either sign, and don't fit in 64 bits. What was in line still is.
  | nudged    // It's the same, but each joint may be 1 off, so what was in line only nearly is.
  | flat      // All the joints are within 1 of the same long, sloping line.

// Returns where a step on the grid goes.
fn Placement.step(self, x: Int, y: Int) -> Pair {
  long = Pair { x: Integer.from_int(7).pow(23), y: Integer.from_int(-3).pow(41) }
  (across, up) = match self {
    :tiny => (pair(1, 0), pair(0, 1))
    :negative => (pair(-3, 0), pair(1, -2))
    :huge | :nudged => (long, long.turned())
    :flat => (long, long.times(Integer.from_int(4)))
  }

  across.times(Integer.from_int(x)).plus(up.times(Integer.from_int(y)))
}

fn Placement.position(self, spot: Spot) -> Pair {
  if self is :tiny { return @step(spot.x, spot.y) }

  at = @step(spot.x - 1, spot.y - 1)
  if self is :nudged | :flat { at.plus(pair(spot.nudge.0, spot.nudge.1)) } else { at }
}

fn Placement.track(self, run: Int, rise: Int) -> Pair {
  @step(run, rise).plus(if self is :flat { pair(0, rise) } else { pair(0, 0) })
}

pub fn Sample.build(self, placement: Placement) -> (Frame, Sketch) {
  parsed(describe(@spots[..@joint_count], @bars, @supports, placement))
}

pub fn Sample.text(self, placement: Placement) -> Text {
  describe(@spots[..@joint_count], @bars, @supports, placement).0
}

fn parsed(described: (Text, Sketch)) -> (Frame, Sketch) { (parser.parse(described.0), described.1) }

// Returns a frame of 9 to 24 joints, each of which is joined to about two of those just before it.
// That leaves most frames with loose, rigid and overbraced parts all at once. The seeds take the
// placements in turn.
pub fn larger(seed: Int) -> (Frame, Sketch) {
  var rng = random.new(seed), spots = List<Spot>(), bars = List<(u8, u8)>()
  for joint in 0..9 + rng.below(16) {
    nudge = (Nudge(rng.below(3) - 1), Nudge(rng.below(3) - 1))
    spots.push(Spot { x: rng.below(4), y: rng.below(4), nudge })
    bar_count = min(joint, [1, 2, 2, 2, 3, 3][rng.below(6)])
    recent = List.filled_by(min(joint, 4), back => joint - 1 - back)
    for other in rng.sample(recent, bar_count) { bars.push((u8(joint), u8(other))) }
  }

  rng.shuffle(edit bars)
  footings: List<Footing> = [:pin, :level_roller, :sloped_roller(-1), :sloped_roller(2)]
  var supports = List<(u8, Footing)?>()
  for _ in 0..rng.below(5) { supports.push((u8(rng.below(256)), footings[rng.below(4)])) }
  parsed(describe(spots, bars, supports, Placement.all[seed % Placement.all.size]))
}

// Returns the same frame twice: as the program reads it, and for the model.
fn describe(
  spots: [Spot],
  bars: [(u8, u8)],
  supports: [(u8, Footing)?],
  placement: Placement,
) -> (Text, Sketch) {
  var text = "", sketch = Sketch { joints: [], bars: [], blocked: [] }
  for index, spot in spots {
    at = placement.position(spot)
    text.add("joint J{index} {at.x} {at.y}\n")
    sketch.joints.push(at)
  }

  for (first, second) in bars {
    (from, to) = (Int(first) % spots.size, Int(second) % spots.size)
    if sketch.joints[from] == sketch.joints[to] { continue }  // The parser refuses such a bar.
    text.add("bar J{from} J{to}\n")
    sketch.bars.push((from, to))
  }

  for support in supports {
    (number, footing) = support else continue
    joint = Int(number) % spots.size
    if sketch.blocked.any(blocked => blocked.0 == joint) { continue }  // It refuses this too.
    if footing is :pin {
      text.add("pin J{joint}\n")
      sketch.blocked.extend([(joint, pair(1, 0)), (joint, pair(0, 1))])
    } else {
      (run, rise) = if footing is :sloped_roller(slope) { (Int(slope), 1) } else { (1, 0) }
      track = placement.track(run, rise)
      text.add("roller J{joint} {track.x} {track.y}\n")
      sketch.blocked.push((joint, track.turned()))
    }
  }

  (text, sketch)
}

// A loose frame seldom carries loads that are drawn freely. So they're made from forces in the bars
// and supports, which it must carry, and then up to two free pushes are added.
pub data Loads { forces: List<i8>, pushes: [(u8, i8, i8)?; 2] }

pub fn Loads.seeded(seed: Int) -> Loads {
  var rng = random.new(seed)
  forces = List.filled_by(64, _ => i8(rng.below(7) - 3))
  push = (u8(rng.below(256)), i8(rng.below(7) - 3), i8(rng.below(7) - 3))
  Loads { forces, pushes: [if seed % 2 == 0 { push } else { none }, none] }
}

pub fn Loads.on(self, sketch: Sketch) -> Row {
  var totals = sketch.joints.map(_ => pair(0, 0))
  for index, row in sketch.rows().first_items(@forces.size) {
    for joint, edit total in totals {
      total = total.plus(model.velocity(row, joint).times(Integer.from_int(@forces[index])))
    }
  }

  for push in @pushes {
    (number, x, y) = push else continue
    joint = Int(number) % totals.size
    totals[joint] = totals[joint].plus(pair(x, y))
  }

  model.row_of(totals)
}

// The first joint is given its load even if that's 0, so that the frame always has one.
pub fn loaded(frame: Frame, loads: Row) -> Frame {
  var joints = copy frame.joints
  for index, edit joint in joints {
    load = Point { x: loads[2 * index], y: loads[2 * index + 1] }
    if index == 0 or not load.is_zero() { joint.load = load }
  }

  Frame { joints, bars: frame.bars }
}

// Returns a motion as the model takes it.
pub fn velocities(motion: Motion, joint_count: Size) -> Row {
  List.filled_by(2 * joint_count, unknown => motion.vector.at(unknown))
}
