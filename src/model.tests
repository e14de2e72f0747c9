// Slow, plain answers for the tests to compare with. Nothing here calls the program's own code.
import big { Integer }

pub data Pair { x: Integer, y: Integer }

pub fn pair(x: Int, y: Int) -> Pair { Pair { x: Integer.from_int(x), y: Integer.from_int(y) } }

pub fn Pair.plus(self, other: Pair) -> Pair { Pair { x: @x.add(other.x), y: @y.add(other.y) } }

pub fn Pair.minus(self, other: Pair) -> Pair { Pair { x: @x.sub(other.x), y: @y.sub(other.y) } }

pub fn Pair.times(self, factor: Integer) -> Pair { Pair { x: @x.mul(factor), y: @y.mul(factor) } }

pub fn Pair.dot(self, other: Pair) -> Integer { @x.mul(other.x).add(@y.mul(other.y)) }

pub fn Pair.turned(self) -> Pair { Pair { x: @y.neg(), y: @x } }

// Returns a step of length 1 in the same direction.
pub fn Pair.heading(self) -> (F64, F64) {
  size = @x.abs().add(@y.abs())
  (x, y) = (ratio(@x, size), ratio(@y, size))
  (x / x.hypot(y), y / x.hypot(y))
}

pub fn ratio(top: Integer, bottom: Integer) -> F64 {
  top.divide_to_float(bottom) else panic("it's too large for a float")
}

// A row of a matrix. A motion is one too, with an x and then a y for each joint.
pub type Row = List<Integer>

pub fn row_of(pairs: [Pair]) -> Row { pairs.flat_map(each => [each.x, each.y]) }

pub fn velocity(motion: [Integer], joint: Int) -> Pair {
  Pair { x: motion[2 * joint], y: motion[2 * joint + 1] }
}

pub fn dot(first: [Integer], second: [Integer]) -> Integer {
  var total = Integer.from_int(0)
  for index, cell in first { total = total.add(cell.mul(second[index])) }
  total
}

// A support is a joint, and a direction that it can't move in.
pub data Sketch { joints: List<Pair>, bars: List<(Int, Int)>, blocked: List<(Int, Pair)> }

// The rigidity matrix, which has two columns for each joint.
pub fn Sketch.rows(self) -> List<Row> { @bars.map(((a, b)) => @bar_row(a, b)) + @support_rows() }

fn Sketch.bar_row(self, a: Int, b: Int) -> Row {
  @sparse_row([(a, @joints[a].minus(@joints[b])), (b, @joints[b].minus(@joints[a]))])
}

fn Sketch.support_rows(self) -> List<Row> { @blocked.map(support => @sparse_row([support])) }

fn Sketch.sparse_row(self, cells: [(Int, Pair)]) -> Row {
  var pairs = List.filled(@joints.size, pair(0, 0))
  for (joint, cell) in cells { pairs[joint] = cell }
  row_of(pairs)
}

pub fn Sketch.motion_count(self) -> Int { 2 * @joints.size - rank(@rows()) }

pub fn Sketch.keeping(self, keeps_bar: fn(Int) -> Bool) -> Sketch {
  var bars = List<(Int, Int)>()
  for index, bar in @bars {
    if keeps_bar(index) { bars.push(bar) }
  }

  Sketch { ..self, bars }
}

// Takes out one bar for each that's listed.
pub fn Sketch.without(self, lost: [(Int, Int)]) -> Sketch {
  var bars = copy @bars
  for bar in lost {
    bars.remove(bars.find(bar) else panic("there's no such bar"))
  }

  Sketch { ..self, bars }
}

// The pairs of joints whose bar would remove a motion.
pub fn Sketch.helpful_bars(self) -> List<(Int, Int)> {
  pivots = eliminate(@rows())
  var pairs = List<(Int, Int)>()
  for a in 0..@joints.size {
    for b in a + 1..@joints.size {
      if new_pivot(pivots, @bar_row(a, b)) is not none { pairs.push((a, b)) }
    }
  }

  pairs
}

// Returns the first of the shortest.
pub fn Sketch.shortest(self, bars: [(Int, Int)]) -> (Int, Int)? {
  var sorted = copy bars
  sorted.sort_with((a, b) => @squared_length(a).compare(@squared_length(b)) < 0)
  sorted.first()
}

// Returns the indexes of the bars to take out. It goes from the longest bar down, the earlier first
// on a tie, and takes each one whose loss, with those already taken, adds no motion.
pub fn Sketch.trimmed(self) -> List<Int> {
  var left = List.filled_by(@bars.size, bar => Int(bar)), taken = List<Int>()
  count = @motion_count()
  while left.first_where(bar => not left.any(other => @is_longer(other, bar))) is some(longest) {
    left.retain(bar => bar != longest)
    if @keeping(bar => bar != longest and not taken.has(bar)).motion_count() == count {
      taken.push(longest)
    }
  }

  taken
}

fn Sketch.is_longer(self, bar: Int, other: Int) -> Bool {
  @squared_length(@bars[bar]).compare(@squared_length(@bars[other])) > 0
}

pub fn Sketch.length(self, bar: Int) -> Root {
  Root { sign: 1, top: @squared_length(@bars[bar]), bottom: Integer.from_int(1) }
}

fn Sketch.squared_length(self, bar: (Int, Int)) -> Integer {
  step = @joints[bar.0].minus(@joints[bar.1])
  step.dot(step)
}

pub fn Sketch.is_on_one_line(self) -> Bool {
  rank(@joints.map(at => [at.x, at.y, Integer.from_int(1)])) < 3
}

pub fn Sketch.allows(self, motion: [Integer]) -> Bool {
  @rows().all(row => dot(row, motion).is_zero())
}

// A slide along x, a slide along y, and a turn about the origin.
pub fn Sketch.body_motions(self) -> List<Row> {
  [
    row_of(@joints.map(_ => pair(1, 0))),
    row_of(@joints.map(_ => pair(0, 1))),
    row_of(@joints.map(at => at.turned())),
  ]
}

pub fn Sketch.drift_count(self) -> Int {
  bodies = @body_motions()
  rank(bodies) - rank(@support_rows().map(row => bodies.map(body => dot(row, body))))
}

// Whether a joint has the velocity that it would have if it were welded to the bar from a to b.
pub fn Sketch.is_welded(self, motion: [Integer], a: Int, b: Int, joint: Int) -> Bool {
  (bar, arm) = (@joints[b].minus(@joints[a]), @joints[joint].minus(@joints[a]))

  // The bar turns at the rate spin / square.
  square = bar.dot(bar)
  spin = bar.turned().dot(velocity(motion, b).minus(velocity(motion, a)))
  velocity(motion, joint).minus(velocity(motion, a)).times(square) == arm.turned().times(spin)
}

// Loads are a row too, with an x and then a y for each joint.
pub fn Sketch.can_balance(self, loads: Row) -> Bool { rank(@rows() + [loads]) == rank(@rows()) }

// There are no supports, and the loads have a total force or a total moment.
pub fn Sketch.is_pushed_away(self, loads: Row) -> Bool {
  @blocked.is_empty() and @body_motions().any(body => not dot(body, loads).is_zero())
}

// The square root of top / bottom, with a sign.
pub data Root { sign: Int, top: Integer, bottom: Integer }

pub fn Root.is_larger(self, other: Root) -> Bool {
  @top.mul(other.bottom).compare(other.top.mul(@bottom)) > 0
}

// Rounds to the nearest thousandth, with halves going up. It finds one binary digit at a time.
pub fn Root.rounded(self) -> Text {
  var count = Integer.from_int(0)
  for bit in reverse 0
      ..max(@top.magnitude.bit_length() - @bottom.magnitude.bit_length(), 0) / 2 + 12 {
    more = count.add(Integer.from_int(1).shl(bit))
    least = Root {
      sign: 1,
      top: more.mul_int(2).sub_int(1).pow(2),
      bottom: Integer.from_int(2000 * 2000),
    }

    if not least.is_larger(self) { count = more }
  }

  parts = count.div_rem_floor(Integer.from_int(1000)) else panic("1,000 isn't 0")
  "{parts.quotient}.{parts.remainder.decimal().pad_start(3, '0')}"
}

// A force is none if it differs from one balance to another. A support has its joint, x and y.
pub data Statics { bars: List<Root?>, supports: List<(Int, Root?, Root?)> }

// Returns none if the loads can't be balanced.
pub fn Sketch.forces(self, loads: Row) -> Statics? {
  // Each row is what one bar or support, or the loads, put on the joints. Extra columns count how
  // many times each of them has gone into a row, so a row whose first part is 0 is a balance.
  rows = @rows() + [loads]
  counted = List.filled_by(rows.size, index => {
    rows[index]
      + List.filled_by(rows.size, other => Integer.from_int(if other == index { 1 } else { 0 }))
  })

  var stresses = eliminate(counted)
    .filter(pivot => pivot.column >= loads.size)
    .map(pivot => pivot.row[loads.size..].map(it => it))
  balance = try stresses.pop()
  if balance[rows.size - 1].is_zero() { return none }

  var found = Statics { bars: [], supports: [] }, one = Integer.from_int(1)
  for index, bar in @bars {
    // A bar's row pushes its ends apart, by as much as it's long.
    found.bars.push(fixed_root(balance, stresses, row => row[index].neg(), @squared_length(bar)))
  }

  for joint in Set.of(@blocked.map(blocked => blocked.0)).keys().sorted() {
    x = fixed_root(balance, stresses, row => @reaction(row, joint).x, one)
    y = fixed_root(balance, stresses, row => @reaction(row, joint).y, one)
    found.supports.push((joint, x, y))
  }

  found
}

fn Sketch.reaction(self, balance: Row, joint: Int) -> Pair {
  var total = pair(0, 0)
  for index, (at, direction) in @blocked {
    if at == joint {
      total = total.plus(direction.times(balance[@bars.size + index]))
    }
  }

  total
}

fn fixed_root(balance: Row, stresses: [Row], amount: fn(Row) -> Integer, square: Integer) -> Root? {
  if stresses.any(stress => not amount(stress).is_zero()) { return none }

  (top, bottom) = (amount(balance), balance[balance.size - 1])
  Root { sign: top.sign() * bottom.sign(), top: top.pow(2).mul(square), bottom: bottom.pow(2) }
}

pub fn rank(matrix: [Row]) -> Int { eliminate(matrix).size }

data Pivot { row: Row, column: Size }

// This is textbook elimination, a row at a time.
fn eliminate(matrix: [Row]) -> List<Pivot> {
  var pivots = List<Pivot>()
  for row in matrix {
    if new_pivot(pivots, row) is some(pivot) { pivots.push(pivot) }
  }

  pivots
}

// Clears the pivots' columns from a row. Returns none if that leaves nothing.
fn new_pivot(pivots: [Pivot], take row: Row) -> Pivot? {
  var last_pivot = Integer.from_int(1)
  for pivot in pivots {
    factor = copy row[pivot.column]
    for index, edit cell in row {
      if cell.is_zero() and pivot.row[index].is_zero() { continue }

      // Dividing by the last pivot is Bareiss's rule, and leaves no remainder.
      minor = cell.mul(pivot.row[pivot.column]).sub(factor.mul(pivot.row[index]))
      cell = (minor.div_rem_truncated(last_pivot) else panic("a pivot isn't 0")).quotient
    }

    last_pivot = pivot.row[pivot.column]
  }

  Pivot { column: try row.find_where(cell => not cell.is_zero()), row }
}

pub fn matrix_of(rows: [List<Int>]) -> List<Row> {
  rows.map(row => row.map(cell => Integer.from_int(cell)))
}

expect rank([]) == 0
expect rank(matrix_of([[1, 2, 3], [4, 5, 6], [7, 8, 9]])) == 2
expect rank(matrix_of([[0, 2, 3], [4, 0, 6], [7, 8, 0], [1, 1, 1]])) == 3
