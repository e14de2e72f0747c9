// Slow, plain answers for the tests to compare with. Nothing here calls the program's own code.
import big { Integer }

// A frame in small numbers. A support is a joint, and a direction that it can't move in.
pub data Sketch { joints: List<(Int, Int)>, bars: List<(Int, Int)>, blocked: List<(Int, Int, Int)> }

// The rigidity matrix, which has two columns for each joint.
pub fn Sketch.rows(self) -> List<List<Int>> {
  var rows = List<List<Int>>()
  for (a, b) in @bars {
    var row = List.filled(2 * @joints.size, 0)
    row[2 * a] = @joints[a].0 - @joints[b].0
    row[2 * a + 1] = @joints[a].1 - @joints[b].1
    row[2 * b] = @joints[b].0 - @joints[a].0
    row[2 * b + 1] = @joints[b].1 - @joints[a].1
    rows.push(row)
  }

  for (joint, x, y) in @blocked {
    var row = List.filled(2 * @joints.size, 0)
    row[2 * joint] = x
    row[2 * joint + 1] = y
    rows.push(row)
  }

  rows
}

pub fn Sketch.motion_count(self) -> Int { 2 * @joints.size - rank(@rows()) }

pub fn Sketch.keeping(self, keeps_bar: fn(Int) -> Bool) -> Sketch {
  var bars = List<(Int, Int)>()
  for index, bar in @bars {
    if keeps_bar(index) { bars.push(bar) }
  }

  Sketch { ..self, bars }
}

// The pairs of joints whose bar would remove a motion.
pub fn Sketch.helpful_bars(self) -> List<(Int, Int)> {
  count = @motion_count()
  var pairs = List<(Int, Int)>()
  for a in 0..@joints.size {
    for b in a + 1..@joints.size {
      if Sketch { ..self, bars: @bars + [(a, b)] }.motion_count() < count { pairs.push((a, b)) }
    }
  }

  pairs
}

pub fn Sketch.squared_length(self, bar: (Int, Int)) -> Int {
  (a, b) = (@joints[bar.0], @joints[bar.1])
  (a.0 - b.0).pow(2) + (a.1 - b.1).pow(2)
}

pub fn Sketch.is_on_one_line(self) -> Bool { rank(@joints.map(((x, y)) => [x, y, 1])) < 3 }

pub fn Sketch.allows(self, velocities: [Int]) -> Bool {
  @rows().all(row => List.filled_by(row.size, i => row[i] * velocities[i]).sum() == 0)
}

// A slide along x, a slide along y, and a turn about the origin.
pub fn Sketch.body_motions(self) -> List<List<Int>> {
  [
    @joints.flat_map(_ => [1, 0]),
    @joints.flat_map(_ => [0, 1]),
    @joints.flat_map(((x, y)) => [-y, x]),
  ]
}

pub fn Sketch.drift_count(self) -> Int {
  bodies = @body_motions()
  stopped = @blocked.map(
    ((joint, x, y)) => bodies.map(body => x * body[2 * joint] + y * body[2 * joint + 1])
  )
  rank(bodies) - rank(stopped)
}

// Whether a joint has the velocity that it would have if it were welded to the bar from a to b.
pub fn Sketch.is_carried(self, velocities: [Int], a: Int, b: Int, joint: Int) -> Bool {
  (bar_x, bar_y) = (@joints[b].0 - @joints[a].0, @joints[b].1 - @joints[a].1)
  (arm_x, arm_y) = (@joints[joint].0 - @joints[a].0, @joints[joint].1 - @joints[a].1)

  // The bar turns at the rate spin / square.
  square = bar_x * bar_x + bar_y * bar_y
  spin = bar_x * (velocities[2 * b + 1] - velocities[2 * a + 1])
    - bar_y * (velocities[2 * b] - velocities[2 * a])
  (velocities[2 * joint] - velocities[2 * a]) * square == -spin * arm_y
    and (velocities[2 * joint + 1] - velocities[2 * a + 1]) * square == spin * arm_x
}

// Returns the rank of a matrix, by textbook elimination.
pub fn rank(matrix: [List<Int>]) -> Int {
  var rows = matrix.map(row => row.map(cell => Integer.from_int(cell)))
  var found = 0, last_pivot = Integer.from_int(1)
  while rows.pop() is some(top) {
    column = top.find_where(cell => not cell.is_zero()) else continue
    for edit row in rows {
      factor = copy row[column]
      for index, edit cell in row {
        // Dividing by the last pivot is Bareiss's rule, and leaves no remainder.
        minor = cell.mul(top[column]).sub(factor.mul(top[index]))
        cell = (minor.div_rem_truncated(last_pivot) else panic("a pivot isn't 0")).quotient
      }
    }

    last_pivot = top[column]
    found += 1
  }

  found
}

expect rank([]) == 0
expect rank([[1, 2, 3], [4, 5, 6], [7, 8, 9]]) == 2
expect rank([[0, 2, 3], [4, 0, 6], [7, 8, 0], [1, 1, 1]]) == 3
