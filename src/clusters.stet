// Finds the parts of a frame that move as rigid bodies.
import ./body { Body, keeps_triangle, move_as_one }
import ./frame { Bar, Frame }
import ./mixing
import ./motion { Motion, are_all_motions, is_motion, moves, parts_of }
import ./solver { Equation, satisfies }
import ./vector { Values }

part proofs/clusters

// A largest set of joints that moves as one body in every motion, and the bars between them. Each
// bar is in just one cluster, but clusters share the joints that they hinge on.
pub data Cluster { joints: List<Size>, bars: List<Size>, is_still: Bool }

pub fn Cluster.is_lone_bar(self) -> Bool { not @is_still and @joints.size == 2 }

// Each cluster is what it says it is, and no bar is left out, nor any joint that can't move.
pub spec fn are_right(frame: Frame, clusters: [Cluster]) -> Bool {
  (every cluster in clusters { cluster.is_right(frame) })
    and (every bar in 0..frame.bars.size {
      any cluster in clusters { cluster.bars.has(bar) }
    })
    and every joint in 0..frame.joints.size {
      can_move(frame, joint)
        or any cluster in clusters { cluster.is_still and cluster.joints.has(joint) }
    }
}

spec fn Cluster.is_right(self, frame: Frame) -> Bool {
  opaque

  @has_its_bars(frame)
    and if @is_still {
      is_ground(frame, @joints)
    } else {
      is_whole_body(frame, @joints) and any joint in @joints { can_move(frame, joint) }
    }
}

spec fn Cluster.has_its_bars(self, frame: Frame) -> Bool {
  every index: Size {
    @bars.has(index)
      == (index < frame.bars.size
        and @joints.has(frame.bars[index].from)
        and @joints.has(frame.bars[index].to))
  }
}

spec fn can_move(frame: Frame, joint: Size) -> Bool {
  any velocities: Values { is_motion(frame, velocities) and moves(velocities, joint) }
}

// These are just the joints that can't move.
spec fn is_ground(frame: Frame, joints: [Size]) -> Bool {
  every joint: Size {
    joints.has(joint) == (joint < frame.joints.size and not can_move(frame, joint))
  }
}

// These joints always move as one body, and no other joint always moves with them.
spec fn is_whole_body(frame: Frame, joints: [Size]) -> Bool {
  is_rigid(frame, joints) and every other in 0..frame.joints.size {
    joints.has(other) or not is_rigid(frame, joints + [other])
  }
}

spec fn is_rigid(frame: Frame, joints: [Size]) -> Bool {
  every velocities: Values {
    if is_motion(frame, velocities) { move_as_one(frame, joints, velocities) }
  }
}

// Returns the cluster that can't move, if there is one, and then the others, largest first.
pub fn find(frame: Frame, motions: [Motion]) -> List<Cluster> {
  proved require are_all_motions(frame, motions)
  claim are_right(frame, result)

  movers = movers_by_joint(frame, motions)
  var clusters = List<Cluster>(), is_placed = List.filled(frame.bars.size, false)

  ground = ground_of(frame, motions, movers)
  spec still = ground
  place(edit is_placed, ground)
  if not ground.joints.is_empty() { clusters.push(ground) }

  for index in 0..frame.bars.size {
    // The bars that are held still are placed, so one that isn't placed can move.
    invariant every bar in 0..frame.bars.size { is_placed[bar] or not still.bars.has(bar) }
    invariant every bar in 0..frame.bars.size {
      not is_placed[bar] or any cluster in clusters { cluster.bars.has(bar) }
    }

    if is_placed[index] { continue }
    cluster = body_around(frame, motions, movers, index)
    place(edit is_placed, cluster)
    clusters.push(cluster)
  }

  clusters.sort_by(cluster => (not cluster.is_still, -cluster.joints.size))
  clusters
}

fn place(edit is_placed: [Bool], cluster: Cluster) {
  claim every bar in 0..is_placed.size {
    is_placed[bar] == ((old is_placed)[bar] or cluster.bars.has(bar))
  }

  for bar in cluster.bars { is_placed[bar] = true }
}

// For each joint, lists the motions that move it.
pub fn movers_by_joint(frame: Frame, motions: [Motion]) -> List<List<Size>> {
  claim are_movers(result, frame, motions)

  var movers = List.filled(frame.joints.size, List<Size>())
  for index, each_motion in motions {
    invariant are_movers(movers, frame, motions[..index])

    joints = each_motion.moving_joints()
    for at, joint in joints {
      invariant every other in 0..frame.joints.size {
        every mover: Size {
          movers[other].has(mover)
            == if mover == index {
              joints[..at].has(other)
            } else {
              mover < index and moves(motions[mover].vector.values(), other)
            }
        }
      }

      movers[joint].push(index)
    }
  }

  movers
}

fn ground_of(frame: Frame, motions: [Motion], movers: [List<Size>]) -> Cluster {
  proved require are_all_motions(frame, motions), are_movers(movers, frame, motions)
  claim result.is_still and result.is_right(frame)
  claim result.has_its_bars(frame) and is_ground(frame, result.joints)

  prove every joint in 0..frame.joints.size {
    movers[joint].is_empty() == not can_move(frame, joint)
  } by {
    still_without_movers(frame, motions, movers, joint)
  }

  cluster_of(frame, true, movers.map(list => list.is_empty()))
}

// Returns the cluster of a bar that can move.
fn body_around(frame: Frame, motions: [Motion], movers: [List<Size>], seed: Size) -> Cluster {
  proved require are_all_motions(frame, motions), are_movers(movers, frame, motions)
  proved require seed < frame.bars.size,
    can_move(frame, frame.bars[seed].from) or can_move(frame, frame.bars[seed].to)
  claim result.is_right(frame) and result.bars.has(seed)

  is_member = List.filled_by(
    frame.joints.size,
    joint => moves_with(frame, motions, movers, frame.bars[seed], joint),
  )
  cluster = cluster_of(frame, false, is_member)
  proof welded_joints_are_body(frame, seed, cluster.joints)
  cluster
}

fn cluster_of(frame: Frame, is_still: Bool, is_member: [Bool]) -> Cluster {
  require is_member.size == frame.joints.size
  claim result.is_still == is_still and result.has_its_bars(frame)
  claim every joint: Size {
    result.joints.has(joint) == (joint < is_member.size and is_member[joint])
  }

  holds_bar = frame.bars.map(bar => is_member[bar.from] and is_member[bar.to])
  Cluster { joints: indexes_of(is_member), bars: indexes_of(holds_bar), is_still }
}

fn indexes_of(is_chosen: [Bool]) -> List<Size> {
  claim every index: Size {
    result.has(index) == (index < is_chosen.size and is_chosen[index])
  }

  var indexes = List<Size>()
  for index in 0..is_chosen.size {
    if is_chosen[index] { indexes.push(index) }
  }

  indexes
}

// Only a motion that moves one of the three joints can part them, so the rest aren't looked at.
fn moves_with(
  frame: Frame,
  motions: [Motion],
  movers: [List<Size>],
  bar: Bar,
  joint: Size,
) -> Bool {
  require frame.has_ends(bar), joint < frame.joints.size
  proved require are_all_motions(frame, motions), are_movers(movers, frame, motions)
  claim result == is_welded(frame, bar, joint)

  equations = motion.welded_equations(frame, bar, joint)
  proof motions_decide(frame, motions, equations)
  if not all_satisfy(motions, movers[joint], equations) { return false }
  if not all_satisfy(motions, movers[bar.from], equations) { return false }
  if not all_satisfy(motions, movers[bar.to], equations) { return false }

  // The other motions leave all three joints still.
  prove every index in 0..motions.size { satisfies(motions[index].vector.values(), equations) } by {
    cases movers[joint].has(index) or movers[bar.from].has(index) or movers[bar.to].has(index)
  }

  true
}

fn all_satisfy(motions: [Motion], chosen: [Size], equations: [Equation]) -> Bool {
  proved require every index in chosen { index < motions.size }
  claim result == every index in chosen { satisfies(motions[index].vector.values(), equations) }

  chosen.all(index => equations.all(equation => equation.holds_for(motions[index].vector)))
}
