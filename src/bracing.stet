// Proposes extra bars. It tries pairs of joints from the closest up, and keeps each pair whose bar
// would remove a motion.
import big { Integer }
import ./clusters
import ./frame { Bar, Frame }
import ./motion { Motion, is_allowed, keeps_lengths, stretch }
import ./solver { Space, satisfies }
import ./vector { Values }

// The frame, with the `earlier` bars added, has a motion that `bar` would stop. A bar is just one
// equation, so it can't remove more than one independent motion.
pub spec fn removes_a_motion(frame: Frame, earlier: [Bar], bar: Bar) -> Bool {
  frame.has_ends(bar) and any velocities: Values {
    is_allowed(frame, velocities)
      and keeps_lengths(frame, earlier, velocities)
      and stretch(frame, bar, velocities) != 0
  }
}

pub spec fn each_removes_a_motion(frame: Frame, bars: [Bar]) -> Bool {
  every count in 0..bars.size { removes_a_motion(frame, bars[..count], bars[count]) }
}

spec fn is_braced(allowed: Space, frame: Frame, added: [Bar]) -> Bool {
  every velocities: Values {
    if satisfies(velocities, allowed.equations) {
      is_allowed(frame, velocities) and keeps_lengths(frame, added, velocities)
    }
  }
}

// Adds bars until `allowed` has only its drifts left, which no bar can remove, or until every pair
// has been tried. Returns the bars.
pub fn brace(frame: Frame, edit allowed: Space, drift_count: Int) -> List<Bar> {
  proved require is_braced(allowed, frame, [])
  claim each_removes_a_motion(frame, result)
  claim allowed.dimension() == (old allowed).dimension() - result.size

  var added = List<Bar>(), pairs = Pairs.of(frame)
  while allowed.dimension() > drift_count and pairs.next_batch(frame) is some(batch) {
    for bar in stretched_by(frame, allowed, batch) {
      add_if_useful(frame, edit allowed, edit added, bar)
    }
  }

  added
}

// Keeps the bars that some motion would stretch. The others can't help, now or after more are
// added. Only the motions that move a bar's ends are looked at, which in a row of aligned joints is
// few.
fn stretched_by(frame: Frame, allowed: Space, bars: [Bar]) -> List<Bar> {
  motions = allowed.basis.map(solution => Motion { vector: solution.vector })
  movers = clusters.movers_by_joint(frame, motions)
  bars.filter(bar => {
    equation = motion.bar_equation(frame, bar)
    [bar.from, bar.to].any(end => {
      movers[end].any(mover => not equation.holds_for(motions[mover].vector))
    })
  })
}

fn add_if_useful(frame: Frame, edit allowed: Space, edit added: List<Bar>, bar: Bar) {
  proved require is_braced(allowed, frame, added), each_removes_a_motion(frame, added)
  claim is_braced(allowed, frame, added) and each_removes_a_motion(frame, added)
  claim allowed.dimension() + added.size == (old allowed).dimension() + (old added).size

  if allowed.impose(motion.bar_equation(frame, bar)) { added.push(bar) }
}

// Gives out the pairs of joints in batches, each of which reaches twice as far as the closest pair
// that may be left. Most frames are braced by short bars, so the many distant pairs never have to
// be listed.
type Pairs {
  left_to_right: List<Size>,
  done_square: Integer,  // The pairs whose squared distance is at most this have been given out.
  least_left: Integer?,  // No other pair's is less than this. It's none when no pair is left.
}

fn Pairs.of(frame: Frame) -> Pairs {
  var left_to_right = frame.joint_indexes()
  left_to_right.sort_with((a, b) => frame.joints[a].at.x.compare(frame.joints[b].at.x) < 0)

  // Starting from 0 leaves out joints that are at the same place, since no bar can join them.
  Pairs { left_to_right, done_square: Integer.from_int(0), least_left: Integer.from_int(1) }
}

// Returns the next pairs, shortest first. Ties are in the order of the frame's joints.
fn Pairs.next_batch(edit self, frame: Frame) -> List<Bar>? {
  limit = (try @least_left.take()).mul_int(4)
  var batch = List<(Integer, Bar)>()
  for position, left in @left_to_right {
    for right in @left_to_right[position + 1..] {
      step = frame.step(left, right)
      square = step.squared_length()
      if square.compare(limit) > 0 {
        // The joints to the right of this one are at least as far across.
        across = step.x.mul(step.x)
        is_last = across.compare(limit) > 0
        lower_to(edit @least_left, if is_last { across } else { square })
        if is_last { break }
      } else if square.compare(@done_square) > 0 {
        batch.push((square, Bar { from: min(left, right), to: max(left, right) }))
      }
    }
  }

  @done_square = limit
  batch.sort_with(((a_square, a), (b_square, b)) => {
    (a_square.compare(b_square), a.from, a.to) < (0, b.from, b.to)
  })

  batch.map(((_, bar)) => bar)
}

fn lower_to(edit least: Integer?, number: Integer) {
  if least is some(known) and known.compare(number) <= 0 { return }
  least = number
}
