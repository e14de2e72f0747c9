// Works out all that the program has to say about a frame.
import ./frame { Frame }
import ./motion { Motion }
import ./solver

pub data Findings {
  // Independent motions. Every motion that the frame allows is a sum of multiples of these.
  motions: List<Motion>,
}

pub fn Findings.is_rigid(self) -> Bool { @motions.is_empty() }

pub fn analyze(frame: Frame) -> Findings {
  var allowed = solver.solve(motion.unknown_count(frame), motion.support_equations(frame))
  for bar in frame.bars { _ = allowed.impose(motion.bar_equation(frame, bar)) }

  Findings { motions: allowed.basis.map(solution => Motion { vector: solution.vector }) }
}
