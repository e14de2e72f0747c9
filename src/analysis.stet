// Works out all that the program has to say about a frame.
import ./clusters { Cluster }
import ./frame { Frame }
import ./motion { Motion }
import ./solver

pub data Findings {
  // Independent motions. Every motion that the frame allows is a sum of multiples of these.
  motions: List<Motion>,
  clusters: List<Cluster>,
}

pub fn Findings.is_rigid(self) -> Bool { @motions.is_empty() }

pub fn analyze(frame: Frame) -> Findings {
  var allowed = solver.solve(motion.unknown_count(frame), motion.support_equations(frame))
  for bar in frame.bars { _ = allowed.impose(motion.bar_equation(frame, bar)) }

  motions = allowed.basis.map(solution => Motion { vector: solution.vector })
  Findings { motions, clusters: clusters.find(frame, motions) }
}
