// Finds the parts of a frame that move as rigid bodies.
import ./frame { Bar, Frame }
import ./motion { Motion }

// A largest set of joints that moves as one body in every motion, and the bars between them. Each
// bar is in just one cluster, but clusters share the joints that they hinge on.
pub data Cluster { joints: List<Size>, bars: List<Size>, is_still: Bool }

pub fn Cluster.is_lone_bar(self) -> Bool { not @is_still and @joints.size == 2 }

// Returns the cluster that can't move, if there is one, and then the others, largest first.
pub fn find(frame: Frame, motions: [Motion]) -> List<Cluster> {
  movers = movers_by_joint(frame, motions)
  var clusters = List<Cluster>(), is_placed = List.filled(frame.bars.size, false)

  ground = cluster_where(frame, true, joint => movers[joint].is_empty())
  for bar in ground.bars { is_placed[bar] = true }
  if not ground.joints.is_empty() { clusters.push(ground) }

  for index, seed in frame.bars {
    if is_placed[index] { continue }
    cluster = cluster_where(frame, false, joint => moves_with(frame, motions, movers, seed, joint))
    for bar in cluster.bars { is_placed[bar] = true }
    clusters.push(cluster)
  }

  clusters.sort_by(cluster => (not cluster.is_still, -cluster.joints.size))
  clusters
}

// For each joint, lists the motions that move it.
fn movers_by_joint(frame: Frame, motions: [Motion]) -> List<List<Size>> {
  var movers = List.filled(frame.joints.size, List<Size>())
  for index, each_motion in motions {
    for joint in each_motion.moving_joints() { movers[joint].push(index) }
  }

  movers
}

fn cluster_where(frame: Frame, is_still: Bool, has_joint: fn(Size) -> Bool) -> Cluster {
  is_member = List.filled_by(frame.joints.size, joint => has_joint(joint))
  var cluster = Cluster { joints: [], bars: [], is_still }
  for joint in 0..is_member.size {
    if is_member[joint] { cluster.joints.push(joint) }
  }

  for index, bar in frame.bars {
    if is_member[bar.from] and is_member[bar.to] { cluster.bars.push(index) }
  }

  cluster
}

// Only a motion that moves one of the three joints can part them, so the rest aren't looked at.
fn moves_with(
  frame: Frame,
  motions: [Motion],
  movers: [List<Size>],
  bar: Bar,
  joint: Size,
) -> Bool {
  equations = motion.carried_equations(frame, bar, joint)
  [joint, bar.from, bar.to].all(
    moved => movers[moved].all(
      index => equations.all(equation => equation.holds_for(motions[index].vector))
    )
  )
}
