// Picks the bars to take out, so as to save the most length.
//
// A bar can go just when some self-stress puts a force in it, and none in those that have gone.
// Solving the frame again with its bars in order of length would tell that too, but on a truss with
// a curved chord that order works from one end to the other, which is very slow.
import ./frame { Frame }
import ./narrowing
import ./solver { Space }

// Goes from the longest bar down, and takes each that can go along with those already taken.
// Returns their indexes, in that order.
pub fn longest_spares(frame: Frame, stresses: Space) -> List<Size> {
  narrowing.leading_unknowns(stresses, longest_first(frame))
}

// Squares rank as the lengths do, and are exact. The sort leaves ties in the input's order.
fn longest_first(frame: Frame) -> List<Size> {
  squares = frame.bars.map(bar => frame.step(bar.from, bar.to).squared_length())
  var bars = List.filled_by(frame.bars.size, index => Size(index))
  bars.sort_with((a, b) => squares[a].compare(squares[b]) > 0)
  bars
}
