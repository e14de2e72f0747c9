// Picks the bars to take out, so as to save the most length.
//
// A bar can go just when some self-stress puts a force in it, and none in those that have gone.
// Solving the frame again with its bars in order of length would tell that too, but on a truss with
// a curved chord that order works from one end to the other, which is very slow.
import ./frame { Frame }
import ./narrowing { leaders }
import ./redundancy { Stresses, can_lose, is_critical, is_critical_without }

part proofs/trimming

// A longer bar is preferred, or the earlier of two that are exactly as long.
spec fn is_preferred(frame: Frame, bar: Size, other: Size) -> Bool {
  frame.squared_length(bar) > frame.squared_length(other)
    or (frame.squared_length(bar) == frame.squared_length(other) and bar < other)
}

spec fn are_ranked(frame: Frame, bars: [Size]) -> Bool {
  (every bar in bars { bar < frame.bars.size }) and every later in 0..bars.size {
    every earlier in 0..later { is_preferred(frame, bars[earlier], bars[later]) }
  }
}

// Losing this bar would loosen the frame, once those of `bars` that are preferred to it have gone.
spec fn must_stay(frame: Frame, bars: [Size], bar: Size) -> Bool {
  is_critical_without(frame, bars.filter(other => is_preferred(frame, other, bar)), bar)
}

// The bars are in order of preference, and none is passed over that could have gone.
pub spec fn are_longest(frame: Frame, bars: [Size]) -> Bool {
  are_ranked(frame, bars)
    and every bar in 0..frame.bars.size { bars.has(bar) or must_stay(frame, bars, bar) }
}

// Goes from the longest bar down, and takes each that can go along with those already taken.
// Returns their indexes, in that order.
pub fn longest_spares(frame: Frame, stresses: Stresses) -> List<Size> {
  proved require stresses.are_of(frame)
  claim are_longest(frame, result) and can_lose(frame, result)
  claim every bar in result { not is_critical(frame, bar) }

  order = longest_first(frame)
  proof leaders_are_longest(frame, stresses, order)
  narrowing.leading_unknowns(stresses.space, order)
}

// Squares rank as the lengths do, and are exact.
fn longest_first(frame: Frame) -> List<Size> {
  claim are_ranked(frame, result) and every bar in 0..frame.bars.size { result.has(bar) }

  squares = frame.bars.map(bar => frame.step(bar.from, bar.to).squared_length())
  prove every bar in 0..frame.bars.size { squares[bar].value() == frame.squared_length(bar) }
  var bars = List.filled_by(frame.bars.size, index => Size(index))
  bars.sort_with((a, b) => (squares[b].compare(squares[a]), a) < (0, b))
  bars
}
